#!/bin/sh
# Proves and releases programs that add the package. The package's own proof doesn't show that they
# can be, since a user's release proves some of its claims again, from only the code that it calls.
set -eu

package=$PWD
scratch=$(mktemp -d)
trap 'rm -rf "$scratch"' EXIT
stet new "$scratch/app" tool
cd "$scratch/app"
stet add "$package" text/invisibles
rm src/rules.stet src/main.tests test/run.sh

for call in 'annotate("a").text' 'search("a", ["a"]).size' 'replace("a", ["a"], "b").text'; do
  echo "== $call"
  printf 'import text/invisibles\n\nfn main() { Console.print("{invisibles.%s}") }\n' "$call" \
    > src/main.stet
  stet prove
  stet release
done
