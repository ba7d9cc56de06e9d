// Gives each character its class, from Unicode's properties.

import unicode

import ./class { Class }

pub fn class_of(c: Char) -> Class {
  named_class(c) else if Int(c) < 0x80 { :other } else { class_by_properties(c) }
}

// The classes that are short enough to list.
table named_class(c: Char) -> Class? {
  'a'..='z' or 'A'..='Z'                    => :letter
  '0'..='9' or '#' or '*'                   => :keycap_base
  '\n'..='\r' or '\u{85}' or '\u{2028}' or '\u{2029}' => :line_break
  ' ' or '\t'                               => :space
  '\u{0}'..='\u{1f}' or '\u{7f}'..='\u{9f}' => :invisible
  '\u{ad}'                                  => :soft_hyphen
  '\u{34f}'                                 => :grapheme_joiner
  '\u{61c}' or '\u{200e}' or '\u{200f}'     => :direction_mark
  // Unicode doesn't call these marks, but Syriac and Adlam letters join across them.
  '\u{70f}' or '\u{1e94b}'                  => :script_mark
  // Nor these: the Thai and Lao vowel AM, and the halfwidth voicing marks.
  '\u{e33}' or '\u{eb3}'                    => :trailing_unspaced_letter
  '\u{ff9e}' or '\u{ff9f}'                  => :trailing_letter
  '\u{115f}' or '\u{1160}'                  => :cluster_control
  '\u{1bca0}'..='\u{1bca3}'                 => :cluster_control
  '\u{1d173}'..='\u{1d17a}'                 => :cluster_control
  // Hangul's initials, and then its vowels and finals.
  '\u{1100}'..='\u{115e}' or '\u{a960}'..='\u{a97c}' => :cluster_part
  '\u{1161}'..='\u{11ff}' or '\u{d7b0}'..='\u{d7fb}' => :trailing_cluster_part
  // The combining marks of Duployan and music, and then the rest of each.
  '\u{1bc9d}' or '\u{1bc9e}'                => :trailing_cluster_part
  '\u{1d165}'..='\u{1d169}'                 => :trailing_cluster_part
  '\u{1d16d}'..='\u{1d172}'                 => :trailing_cluster_part
  '\u{1d17b}'..='\u{1d182}'                 => :trailing_cluster_part
  '\u{1d185}'..='\u{1d18b}'                 => :trailing_cluster_part
  '\u{1d1aa}'..='\u{1d1ad}'                 => :trailing_cluster_part
  '\u{1bc00}'..='\u{1bc9f}'                 => :cluster_part
  '\u{1d100}'..='\u{1d1ff}'                 => :cluster_part
  '\u{1807}' or '\u{180a}'                  => :mongolian_letter
  '\u{180b}'..='\u{180d}' or '\u{180f}'     => :mongolian_selector
  '\u{180e}'                                => :mongolian_separator
  '\u{200b}' or '\u{2060}'                  => :word_boundary
  '\u{200c}'                                => :non_joiner
  '\u{200d}'                                => :joiner
  '\u{20e3}'                                => :keycap
  '\u{fe00}'..='\u{fe0d}'                   => :variant_selector
  '\u{fe0e}' or '\u{fe0f}'                  => :emoji_selector
  '\u{fff9}'..='\u{fffb}'                   => :invisible
  '\u{1f1e6}'..='\u{1f1ff}'                 => :flag_letter
  '\u{1f3f4}'                               => :black_flag
  '\u{1f3fb}'..='\u{1f3ff}'                 => :skin_tone
  '\u{e0030}'..='\u{e0039}'                 => :flag_tag
  '\u{e0061}'..='\u{e007a}'                 => :flag_tag
  '\u{e007f}'                               => :flag_end
  '\u{e0100}'..='\u{e01ef}'                 => :ideograph_selector
  else                                      => none
}

fn class_by_properties(c: Char) -> Class {
  if unicode.is_default_ignorable(c) { return :invisible }
  if c.is_space() { return :space }
  if is_in(pictographs, c) { return :emoji }
  if unicode.category(c) is :nonspacing_mark | :spacing_mark | :enclosing_mark {
    return mark_class(c)
  }

  if is_in(right_to_left_blocks, c) { return right_to_left_class(c) }
  if is_in(math_signs, c) or is_in(other_signs_with_variants, c) { return :symbol }
  if is_in(ideographs, c) { return :ideograph }
  if unicode.is_letter(c) { letter_class(c) } else { :other }
}

fn mark_class(c: Char) -> Class {
  if is_in(viramas, c) { return :virama }
  if unicode.script(c) is :inherited | :common | :cyrillic { :accent } else { :script_mark }
}

fn right_to_left_class(c: Char) -> Class {
  if is_in(right_joining, c) { return :right_joining_letter }
  if is_in(dual_joining, c) { return :dual_joining_letter }
  if unicode.is_letter(c) { :right_to_left_letter } else { :right_to_left_sign }
}

fn letter_class(c: Char) -> Class {
  match unicode.script(c) {
    :mongolian | :phags_pa => :mongolian_letter
    :thai | :lao | :khmer | :myanmar | :tibetan | :javanese | :balinese => :unspaced_letter
    :tai_le | :new_tai_lue | :tai_tham | :tai_viet | :tai_yo | :ahom => :unspaced_letter
    else => :letter
  }
}

// `ranges` has the first and the last code point of each range, in ascending order.
fn is_in(ranges: [Int], c: Char) -> Bool {
  at = ranges.partition_point(bound => bound < Int(c))
  at % 2 == 1 or ranges.get(at) == Int(c)
}

fn property(name: Str) -> List<Int> {
  unicode.property_ranges(name) else panic("the unicode package has this property")
}

const pictographs: List<Int> = property("Extended_Pictographic")
const viramas: List<Int> = property("Grapheme_Link")
const ideographs: List<Int> = property("Ideographic")
const math_signs: List<Int> = property("Math")

// Curly quotes, East Asian punctuation and Egyptian hieroglyphs.
const other_signs_with_variants = [0x2018, 0x201d, 0x3001, 0x3002, 0xff01, 0xff1f, 0x13000, 0x143ff]

const right_to_left_blocks = [
  0x0590, 0x08ff, 0xfb1d, 0xfdff, 0xfe70, 0xfefc, 0x10800, 0x10fff, 0x1e800, 0x1efff,
]

// The unicode package doesn't have Joining_Type, so these two lists do. This one is type R.
const right_joining = [
  0x0622, 0x0625, 0x0627, 0x0627, 0x0629, 0x0629, 0x062f, 0x0632, 0x0648, 0x0648, 0x0671, 0x0673,
  0x0675, 0x0677, 0x0688, 0x0699, 0x06c0, 0x06c0, 0x06c3, 0x06cb, 0x06cd, 0x06cd, 0x06cf, 0x06cf,
  0x06d2, 0x06d3, 0x06d5, 0x06d5, 0x06ee, 0x06ef, 0x0710, 0x0710, 0x0715, 0x0719, 0x071e, 0x071e,
  0x0728, 0x0728, 0x072a, 0x072a, 0x072c, 0x072c, 0x072f, 0x072f, 0x074d, 0x074d, 0x0759, 0x075b,
  0x076b, 0x076c, 0x0771, 0x0771, 0x0773, 0x0774, 0x0778, 0x0779, 0x0840, 0x0840, 0x0846, 0x0847,
  0x0849, 0x0849, 0x0854, 0x0854, 0x0856, 0x0858, 0x0867, 0x0867, 0x0869, 0x086a, 0x0870, 0x0882,
  0x088e, 0x088e, 0x08aa, 0x08ac, 0x08ae, 0x08ae, 0x08b1, 0x08b2, 0x08b9, 0x08b9, 0x10ac5, 0x10ac5,
  0x10ac7, 0x10ac7, 0x10ac9, 0x10aca, 0x10ace, 0x10ad2, 0x10add, 0x10add, 0x10ae1, 0x10ae1, 0x10ae4,
  0x10ae4, 0x10aef, 0x10aef, 0x10b81, 0x10b81, 0x10b83, 0x10b85, 0x10b89, 0x10b89, 0x10b8c, 0x10b8c,
  0x10b8e, 0x10b8f, 0x10b91, 0x10b91, 0x10ba9, 0x10bac, 0x10d22, 0x10d22, 0x10f33, 0x10f33, 0x10f54,
  0x10f54, 0x10f74, 0x10f75, 0x10fb4, 0x10fb6, 0x10fb9, 0x10fba, 0x10fbd, 0x10fbd, 0x10fc2, 0x10fc3,
  0x10fc9, 0x10fc9,
]

// Types D and C. It also has the few of type L, and those added since Unicode 15, since counting a
// letter as dual-joining can only keep more joiners.
const dual_joining = [
  0x0620, 0x0620, 0x0626, 0x0626, 0x0628, 0x0628, 0x062a, 0x062e, 0x0633, 0x0647, 0x0649, 0x064a,
  0x066e, 0x066f, 0x0678, 0x0687, 0x069a, 0x06bf, 0x06c1, 0x06c2, 0x06cc, 0x06cc, 0x06ce, 0x06ce,
  0x06d0, 0x06d1, 0x06fa, 0x06fc, 0x06ff, 0x06ff, 0x0712, 0x0714, 0x071a, 0x071d, 0x071f, 0x0727,
  0x0729, 0x0729, 0x072b, 0x072b, 0x072d, 0x072e, 0x074e, 0x0758, 0x075c, 0x076a, 0x076d, 0x0770,
  0x0772, 0x0772, 0x0775, 0x0777, 0x077a, 0x077f, 0x07ca, 0x07ea, 0x07fa, 0x07fa, 0x0841, 0x0845,
  0x0848, 0x0848, 0x084a, 0x0853, 0x0855, 0x0855, 0x0860, 0x0860, 0x0862, 0x0865, 0x0868, 0x0868,
  0x0883, 0x0886, 0x0889, 0x088d, 0x088f, 0x088f, 0x08a0, 0x08a9, 0x08af, 0x08b0, 0x08b3, 0x08b8,
  0x08ba, 0x08c8, 0x10ac0, 0x10ac4, 0x10acd, 0x10acd, 0x10ad3, 0x10adc, 0x10ade, 0x10ae0, 0x10aeb,
  0x10aee, 0x10b80, 0x10b80, 0x10b82, 0x10b82, 0x10b86, 0x10b88, 0x10b8a, 0x10b8b, 0x10b8d, 0x10b8d,
  0x10b90, 0x10b90, 0x10bad, 0x10bae, 0x10d00, 0x10d21, 0x10d23, 0x10d23, 0x10ec2, 0x10ec4, 0x10ec6,
  0x10ec7, 0x10f30, 0x10f32, 0x10f34, 0x10f44, 0x10f51, 0x10f53, 0x10f70, 0x10f73, 0x10f76, 0x10f81,
  0x10fb0, 0x10fb0, 0x10fb2, 0x10fb3, 0x10fb8, 0x10fb8, 0x10fbb, 0x10fbc, 0x10fbe, 0x10fbf, 0x10fc1,
  0x10fc1, 0x10fc4, 0x10fc4, 0x10fca, 0x10fcb, 0x1e900, 0x1e943,
]
