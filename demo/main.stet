// Checks a few pasted lines, and says what it did to each and why.

import invisibles { Classes, Policy }

fn show(
  title: Str,
  pasted: Str,
  policy: Policy = Policy {},
  classes: Classes = Classes.standard(),
) {
  report = invisibles.clean(pasted, policy, classes)
  Console.print(title)
  Console.print("  pasted:  {with_all_labeled(pasted, classes)}")
  Console.print("  cleaned: {with_all_labeled(report.text, classes)}")
  for decision in report.decisions { Console.print("  {decision}") }
}

// A strict policy keeps nothing, so every hidden character gets a label.
fn with_all_labeled(text: Str, classes: Classes) -> Text {
  invisibles.annotate(text, Policy.strict(), classes).text
}

fn main() {
  show("A word that a search would miss", "in\u{ad}voice\u{200b}")
  show("A file name in disguise", "photo\u{202e}gnp.exe")
  show("Persian, with a doubled non-joiner", "می\u{200c}\u{200c}خواهم")
  show("A joined emoji", "👩\u{200d}🚀")
  show("A name whose direction control was left open", "From \u{2067}דנה")

  // A blank Braille cell isn't hidden by Unicode's standards, but it can pass for nothing.
  var classes = Classes.standard()
  classes.assign("\u{2800}", :invisible)
  show("A user name", "admin\u{2800}", Policy.strict(), classes)
}
