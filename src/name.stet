// The name of a mod or a topic. It has one spelling, so a declaration can't miss its target by
// case.
pub type Name = Text where is_name(it), "must be 1 to 64 of a-z, 0-9, _, - and ."

fn is_name(text: Str) -> Bool {
  1 <= text.size <= 64 and text.bytes.all(byte => byte is 'a'..='z' | '0'..='9' | '_' | '-' | '.')
}

expect is_name("sharp-swords_2.1") and is_name("a".repeat(64))
expect not is_name(each("", "Swords", "two words", "épée", "a".repeat(65)))
