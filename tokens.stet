// What searching and shortening see of a text or a phrase.

import ./class { Class }
import ./classes { Classes }
import ./proofs/occurrences { signs }
import ./proofs/pass
import ./proofs/purposes { end_of }
import ./proofs/searching { signs_of }

// A visible character, with the hidden ones beside it that a search doesn't skip.
pub data Token {
  char: Char,
  class: Class,
  // Whether it's an emoji that's joined to the emoji before it, or the second letter of a flag.
  is_joined: Bool,
  // A flag's tags, with the one that ends them.
  tags: List<Char> = [],
}

// Returns a token for each visible character. The text has to be clean, so that only what's kept
// counts.
pub fn read(cleaned: [Char], classes: Classes) -> List<Token> {
  claim signs_of(result) == signs(classes, cleaned)

  var tokens = List<Token>(), has_joiner = false
  tokens.reserve(cleaned.size)
  for at, char in cleaned {
    invariant signs_of(tokens) == signs(classes, cleaned[..at])
    invariant has_joiner == (end_of(classes, cleaned[..at]).joiners > 0)
    invariant (tokens.last()?.class else :line_break) == end_of(classes, cleaned[..at]).visible

    class = classes.of(char)
    prove class == pass.class_of(classes, char)
    if not class.is_hidden {
      is_joined = tokens.last() is some(last) and joins_next(last, has_joiner, class)
      tokens.push(Token { char, class, is_joined })
      has_joiner = false
    } else if class is :joiner {
      has_joiner = true
    } else if class.is_tag() and edit tokens.last() is some(flag) {
      flag.tags.push(char)
    }
  }

  tokens
}

// Flag letters pair off from the first of their run, whatever is hidden between them.
fn joins_next(token: Token, has_joiner: Bool, next: Class) -> Bool {
  if token.class is :flag_letter { return next is :flag_letter and not token.is_joined }
  has_joiner and token.class.can_join_emoji(next)
}

// Whether a match may end after the first `end` tokens.
pub fn may_end_at(text: [Token], end: Size) -> Bool {
  next = text.get(end) else return true
  not (next.is_joined or next.class.extends_previous())
}

// Whether the token at `at` is the CR of a CR LF.
pub fn starts_cr_lf(text: [Token], at: Size) -> Bool {
  text[at].char == '\r' and text.get(at + 1)?.char == '\n'
}
