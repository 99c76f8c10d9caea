// What a hall, a zone or a fan is called. It can go in a URL's path as it is.
pub type Name = Text
  where is_name(it),
    "must be 1 to 64 letters, digits, dots, hyphens or underscores, and begin with a letter or a digit"

fn is_name(text: Str) -> Bool {
  1 <= text.size <= 64
    and (text[0].is_letter() or text[0].is_digit())
    and text.bytes.all(byte => byte.is_letter() or byte.is_digit() or byte is '.' | '-' | '_')
}

expect is_name("A1") and is_name("crah-2.b_c") and is_name("a".repeat(64))
expect not is_name(each("", "..", "-a", "a/b", "a b", "é", "a".repeat(65)))
