// What a remnant, a student, a project or a piece is called. A name has no spaces, punctuation of
// the protocol's or control characters, so it's safe to put in any line.
pub type Name = Text where is_name(it)

fn is_name(text: Str) -> Bool {
  1 <= text.size <= 40 and text.bytes.all(byte => byte is 'a'..='z' | '0'..='9' | '-')
}
