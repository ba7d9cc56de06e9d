// The words that the laws in proved.stet are stated in. They call none of the cleaner's rules, and
// take only each character's class from the package.

import ../classes { Classes }
import ./pass { class_of }

pub spec fn visible(classes: Classes, chars: [Char]) -> [Char] {
  chars.filter(c => not class_of(classes, c).is_hidden)
}

// Whether each direction control has its own closer in its own line, properly nested, and each
// closer has an opener. `awaited` is the closers that are already due, innermost last.
pub spec fn is_balanced(chars: [Char], awaited: [Char]) -> Bool {
  if chars.size == 0 { return awaited.size == 0 }
  rest = chars[1..]
  match chars[0] {
    '\u{202a}' | '\u{202b}' | '\u{202d}' | '\u{202e}' => is_balanced(rest, awaited + ['\u{202c}'])
    '\u{2066}' | '\u{2067}' | '\u{2068}' => is_balanced(rest, awaited + ['\u{2069}'])
    '\u{202c}' | '\u{2069}' => awaited.size > 0
      and awaited[awaited.size - 1] == chars[0]
      and is_balanced(rest, awaited[..awaited.size - 1])
    '\n'..='\r' | '\u{85}' | '\u{2028}' | '\u{2029}' =>
      awaited.size == 0 and is_balanced(rest, awaited)
    else => is_balanced(rest, awaited)
  }
}
