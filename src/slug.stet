// How performances and stage events are named. A name can be part of a URL, and has one spelling.
pub type Slug = Text where is_slug(it), "must be 1 to 64 lower-case letters, digits or hyphens"

fn is_slug(name: Str) -> Bool {
  1 <= name.size <= 64 and name.bytes.all(byte => byte is 'a'..='z' | '0'..='9' | '-')
}
