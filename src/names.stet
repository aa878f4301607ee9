// The names of machines, racks, services and orders. A name has no spaces, colons or equals signs,
// so it can go in a reply as it is.

pub type Name = Text where is_name(it)

fn is_name(text: Str) -> Bool {
  1 <= text.size <= 128
    and text.bytes.all(c => c is 'a'..='z' | 'A'..='Z' | '0'..='9' | '-' | '_' | '.' | '/')
}
