// The ids and names that people choose for things.

// An id that reads well in a path, such as "brown-kiwi".
pub type Slug = Text where is_slug(it), "must be 1 to 64 lower-case letters, digits or hyphens"

pub type Name = Text where 1 <= it.char_count() <= 120

fn is_slug(text: Str) -> Bool {
  1 <= text.size <= 64 and text.bytes.all(byte => byte is 'a'..='z' | '0'..='9' | '-')
}

test is_slug {
  "brown-kiwi" => true
  "cam-07"     => true
  ""           => false
  "Kiwi"       => false
  "a/b"        => false
}
