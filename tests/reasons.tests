// The parts of a reason that the proofs leave open: those that depend on which other hidden
// characters were kept, and the wording.

import invisibles { Decision, Reason }

import ./generated { all_texts }

test "a character is called repeated just when it follows a kept copy of itself" {
  for text in all_texts("ب❤\u{200b}\u{200c}\u{200d}\u{200f}\u{fe0f}\u{e007f}", 5) {
    var decisions = invisibles.clean(text).decisions.reversed(), last_kept = ' '
    for c in text.chars {
      if c is not 'ب' | '❤' {
        decision = decisions.pop() else panic("each hidden character has one")
        expect (decision.reason is :repeated) == (c == last_kept)
        if decision.action() is :removed { continue }
      }

      last_kept = c
    }
  }
}

test "a closer's reason says what became of its own opener" {
  for controls in all_texts("\u{202b}\u{202e}\u{202c}\u{2067}\u{2069}", 6) {
    var open = List<Decision>()
    for decision in invisibles.clean("{controls}א").decisions {
      if decision.action() is :added { continue }
      if decision.char is not '\u{202c}' | '\u{2069}' {
        open.push(decision)
      } else if find_opener(open, decision.char) is some(at) {
        expected: Reason = if open[at].action() is :kept {
          :ends_direction
        } else {
          :opener_removed
        }

        expect decision.reason == expected
        open.truncate(at)
      } else {
        expect decision.reason == :closes_nothing
      }
    }
  }
}

// By rules X6a and X7 of UAX 9.
fn find_opener(open: [Decision], closer: Char) -> Int? {
  if closer == '\u{2069}' {
    return open.find_last_where(opener => opener.char == '\u{2067}')
  }

  if (try open.last()).char == '\u{2067}' { none } else { open.size - 1 }
}

table key_words(reason: Reason) -> Str {
  :joins_emoji     => "joins two emoji"
  :shapes_letter   => "cursive"
  :forms_conjunct  => "combine"
  :sets_ligature   => "ligature"
  :styles_emoji    => "text style"
  :spells_flag     => "region's flag"
  :prevents_flag   => "turning into a flag"
  :selects_variant => "variant"
  :lays_out_script => "lay out"
  :bounds_word     => "words end"
  :hyphenates      => "hyphenated"
  :sets_direction  => "sets the direction"
  :ends_direction  => "closes a direction"
  :no_purpose      => "no purpose"
  :not_allowed     => "policy"
  :left_to_right   => "no right-to-left"
  :forces_order    => "reading order"
  :opener_removed  => "was removed"
  :closes_nothing  => "no direction control"
  :repeated        => "repeats"
  :left_open       => "left open"
}

test "each reason has its own explanation" {
  reason = each(Reason.all)
  expect Reason.all.filter(other => other.explanation.contains(key_words(reason))) == [reason]
}
