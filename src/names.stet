// The names that librarians give to manuals, chapters, pages, revisions, aircraft and the rest.

const name_characters =
  ascii_set_where(c => c is 'A'..='Z' | 'a'..='z' | '0'..='9' | '-' | '_' | '.')

// A name can go in a URL's path as it is, which is why it can't begin with a dot.
pub type Name = Text
  where is_name(it),
    "must be 1 to 40 letters, digits, dashes, underscores or dots, and not begin with a dot"

fn is_name(text: Str) -> Bool {
  1 <= text.size <= 40 and not text.starts_with(".") and text.skip(0, name_characters) == text.size
}

expect is_name("32-41-00.201A") and is_name("a".repeat(40))
expect ["", "..", "G ABCD", "a/b", "é", "a".repeat(41)].all(text => not is_name(text))
