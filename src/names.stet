// Names of people, species and reports, as volunteers type them.
import unicode

// Compare names with `matches`, and not `==`, or "ann" could vote on a sighting by "Ann".
pub type Name {
  pub readonly spelling: Text,
  pub readonly key: Text,  // the same whatever the case, spacing or form of apostrophe or hyphen
}

pub Name is Shown {
  fn text(self) -> Text { @spelling }
}

pub Name is FromText {
  misfit = "must be a name that isn't blank and has no control characters"

  fn read(text: Str) -> Name? { Name.of(text) }
}

const braille_blank = '\u{2800}'

// Tidies the spaces, and drops the invisible characters that come along with pasted text.
pub fn Name.of(typed: Str) -> Name? {
  var spaced = ""
  for char in typed.chars {
    if char.is_space() or char == braille_blank {
      spaced.push(' ')
    } else if char.is_unsafe_to_print() {
      return none
    } else if not is_invisible(char) {
      spaced.push_char(char)
    }
  }

  spelling = spaced.words().list().join(" ")
  if spelling.is_empty() { return none }

  // The marks come last, since `name_key` can bring one in, as it does for U+0149.
  Name { key: with_plain_marks(with_plain_i(unicode.name_key(spelling))), spelling }
}

// Unicode's class leaves out a few that can show as nothing: the marks around an annotation, the
// stand-in for a pasted picture, and music's null notehead.
fn is_invisible(char: Char) -> Bool {
  unicode.is_default_ignorable(char) or char is '\u{fff9}'..='\u{fffc}' | '\u{1d159}'
}

// I is the capital of both i and the Turkish ı, and İ is the Turkish capital of i. So all four are
// one letter here, though `name_key` keeps ı apart, and turns İ into an i with a second dot.
fn with_plain_i(key: Str) -> Text {
  var plain = ""
  for char in unicode.nfd(key).chars {
    is_second_dot = char == '\u{307}' and plain.ends_with("i")
    if not is_second_dot {
      plain.push_char(if char == 'ı' { 'i' } else { char })
    }
  }

  plain
}

// Phones and pasted text put look-alikes in place of apostrophes and hyphens.
fn with_plain_marks(text: Str) -> Text {
  var plain = ""
  for char in text.chars {
    plain.push_char(match char {
      '\u{2018}' | '\u{2019}' | '\u{2bb}' | '\u{2bc}' | '\u{60}' | '\u{b4}' => '\''
      '\u{2010}'..='\u{2014}' | '\u{2212}' => '-'
      else => char
    })
  }

  plain
}

pub fn Name.matches(self, other: Name) -> Bool { @key == other.key }

pub fn Name.is_among(self, names: [Name]) -> Bool {
  claim result == any name in names { name.key == @key }

  names.any(name => @matches(name))
}

// The same for claims to use, on a list of any size.
pub spec fn Name.is_in(self, names: [Name]) -> Bool {
  any name in names { name.key == @key }
}

// Nobody is named twice, in one list or across the two.
pub spec fn are_apart(first: [Name], second: [Name]) -> Bool {
  claim result == (first + second).all_distinct(name => name.key)

  first.all_distinct(name => name.key)
    and second.all_distinct(name => name.key)
    and every name in first { not name.is_in(second) }
}

pub fn are_distinct(names: [Name]) -> Bool {
  claim result == names.all_distinct(name => name.key)

  Set.of(names.map(name => name.key)).size == names.size
}
