#!/bin/bash
# Proves and releases programs that add the package. The package's own proof doesn't show that they
# can be, since a user's release proves some of its claims again, from only the code that it calls.
#
# It tries each call alone, all of them together, and the README's examples, of which the first has
# to print what the README shows. With --every-mix, it tries every set of the calls.
set -eu

calls=(
  '{invisibles.clean("a").text}'
  '{invisibles.annotate("a").text}'
  '{invisibles.search("a", ["a"])}'
  '{invisibles.replace("a", ["a"], "b").text}'
  '{invisibles.shorten("ab", 1).text}'
  "{invisibles.label('a')}"
)

for name in $(sed -n 's/^pub fn \([a-z_]*\).*/\1/p' invisibles.stet); do
  [[ ${calls[*]} == *"invisibles.$name("* ]] || { echo "no program calls $name"; exit 1; }
done

package=$PWD
scratch=$(mktemp -d)
trap 'rm -rf "$scratch"' EXIT
stet new "$scratch/app" tool
cd "$scratch/app"
stet add "$package" text/invisibles
rm src/rules.stet src/main.tests test/run.sh

# Takes the program from standard input.
release() {
  tee src/main.stet
  rm -rf proofs  # A new program has no saved proofs.
  stet prove
  stet release
}

# Prints a program that makes the calls whose bits are set in $1, and then runs any other arguments.
program() {
  printf 'import text/invisibles\n\nfn main() {\n'
  for bit in "${!calls[@]}"; do
    if (($1 >> bit & 1)); then echo "  Console.print(\"${calls[bit]}\")"; fi
  done
  for line in "${@:2}"; do echo "  $line"; done
  echo '}'
}

all=$(((1 << ${#calls[@]}) - 1))
for mix in $(seq "$all"); do
  is_one_call=$(((mix & (mix - 1)) == 0))
  if ((is_one_call)) || [[ ${1-} == --every-mix ]]; then program "$mix" | release; fi
done

program "$all" \
  'var classes = invisibles.Classes.standard()' \
  'classes.assign("-", :invisible)' \
  "classes.assign_range('0', '9', classes.of('a'))" \
  'for policy in [invisibles.Policy.strict(), invisibles.Policy.lenient()] {' \
  '  for made in invisibles.clean("a-", policy, classes).decisions {' \
  '    Console.print("{made.action()} {made}")' \
  '  }' \
  '}' | release

{ printf 'must only panic explicitly\n\n'; program 1; } | release

for example in $(seq "$(grep -c '^```stet' "$package/README.md")"); do
  awk -v wanted="$example" '/^```/ { is_in = /stet/ && ++seen == wanted; next } is_in' \
    "$package/README.md" | release
  if ((example == 1)); then
    out/main | diff - <(awk '/^```/ { is_in = /text/; next } is_in' "$package/README.md")
  fi
done
