// The name of a person, a room or a qualification. It's in lower case, so it has one spelling.
pub type Name = Text where is_name(it)

fn is_name(text: Str) -> Bool {
  1 <= text.size <= 64 and text.bytes.all(c => c is 'a'..='z' | '0'..='9' | '-' | '_' | '.')
}
