// Names of people, species and reports, as volunteers type them.
import unicode

// Compare names with `matches`, and not `==`, or "ann" could vote on a sighting by "Ann".
pub type Name {
  pub readonly spelling: Text,
  pub readonly key: Text,  // the same for spellings that differ only in case or spacing
}

pub Name is Shown {
  fn text(self) -> Text { @spelling }
}

pub Name is FromText {
  misfit = "must be a name that isn't blank and has no control characters"

  fn read(text: Str) -> Name? { Name.of(text) }
}

// Tidies the spaces, and drops the invisible characters that come along with pasted text.
pub fn Name.of(typed: Str) -> Name? {
  var spaced = ""
  for char in typed.chars {
    if char.is_space() {
      spaced.push(' ')
    } else if char.is_unsafe_to_print() {
      return none
    } else if not unicode.is_default_ignorable(char) {
      spaced.push_char(char)
    }
  }

  spelling = spaced.words().list().join(" ")
  if spelling.is_empty() { return none }
  Name { key: unicode.name_key(spelling), spelling }
}

pub fn Name.matches(self, other: Name) -> Bool { @key == other.key }

pub fn Name.is_among(self, names: [Name]) -> Bool {
  claim result == any name in names { name.key == @key }

  names.any(name => @matches(name))
}

pub fn are_distinct(names: [Name]) -> Bool {
  Set.of(names.map(name => name.key)).size == names.size
}
