// Text that people write, which has to come through the default policy unharmed.

import invisibles

import ./helpers { cleaned }

const recommended_emoji: [u8] = embed "reference/emoji.txt"

test "every recommended emoji is unchanged, and junk on both sides of it is removed" {
  all = (recommended_emoji.utf8() else panic("it's UTF-8")).words().list()
  expect all.size > 600
  for emoji in all {
    expect invisibles.clean(emoji).text == emoji
    expect invisibles.clean("a\u{200d}{emoji}\u{200b}\u{200d}b").text == "a{emoji}b"
  }
}

test "every recommended emoji is shortened whole or not at all" {
  for emoji in (recommended_emoji.utf8() else panic("it's UTF-8")).words() {
    for limit in emoji.size..2 * emoji.size {
      expect invisibles.shorten(emoji.repeat(2), limit).text == emoji
    }
  }
}

test "everyday words keep what they need" {
  text = each(
    "لپ<ZWNJ>تاپ",     // Persian: peh
    "هیچ<ZWNJ>کس",     // tcheh
    "کمک<ZWNJ>ها",     // keheh
    "بزرگ<ZWNJ>تر",    // gaf
    "بی<ZWNJ>وفا",     // waw
    "ສະບາຍ<ZWSP>ດີ",    // Lao
    "བོད<ZWSP>ཡིག",      // Tibetan
    "ꦧꦱ<ZWSP>ꦗꦮ",      // Javanese
    "ᬩᬲ<ZWSP>ᬩᬮᬶ",      // Balinese
    "<ALM>-١٢",        // A negative number in Arabic
    "\u{fefb}!<RLM>",  // Presentation forms, as copied from a PDF
    "\u{fb2a}!<RLM>",
    "渡邉\u{e0104}",  // A Japanese surname
  )

  expect cleaned(text) == text
}
