import unicode
import ./fixtures { name, name_list }
import ./typing { Typist, apostrophes, hyphens, invisibles, spaces }

test "case, spacing and how an accent was typed don't make another name" {
  typed = each("zoé lee", " ZOÉ LEE ", "Zoé \t Lee", "Zoé\u{a0}Lee", "Zoe\u{301} Lee")
  expect name(typed).matches(name("Zoé Lee"))
}

test "nor does an invisible character" { expect name("Ann\u{200b}").matches(name("Ann")) }

test "other letters do" { expect not name("Ann").is_among(name_list("Anne An Ánn")) }

// Control characters, marks of text direction, and the codes that stand for bytes that aren't text.
const unreadable: List<(Int, Int)> = [
  (0x0, 0x8),
  (0xe, 0x1f),
  (0x7f, 0x84),
  (0x86, 0x9f),
  (0x61c, 0x61c),
  (0x200e, 0x200f),
  (0x202a, 0x202e),
  (0x2066, 0x2069),
  (0x10fe80, 0x10feff),
]

fn is_within(code: Int, ranges: [(Int, Int)]) -> Bool {
  ranges.any(((first, last)) => first <= code <= last)
}

test "every character is dropped, a space, unreadable or part of the name, as README.md says" {
  joined = name("ab")
  apart = name("a b")
  for code in 0..=0x10ffff {
    char = Char.of(u32(code)) else continue
    typed = Name.of("a{char}b")
    if is_within(code, invisibles) {
      expect typed == joined and Name.of("{char}") is none
    } else if is_within(code, spaces) {
      expect typed == apart and Name.of("{char}") is none
    } else if is_within(code, unreadable) {
      expect typed is none
    } else {
      expect typed is some(other)
        and other.spelling == "a{char}b"
        and not other.is_among([joined, apart])
    }
  }
}

// Unicode's first two planes hold every letter that has a case.
test "every letter matches itself in the other case" {
  for code in 0..0x20000 {
    char = Char.of(u32(code)) else continue
    cases = [unicode.upper_char(char), unicode.lower_char(char)]
    if cases == [char, char] { continue }
    for other in [unicode.upper("{char}"), unicode.lower("{char}"), "{cases[0]}", "{cases[1]}"] {
      expect name("a{other}b").key == name("a{char}b").key
    }
  }
}

test "an accent on any kind of i matches that accent on a plain one" {
  expect name("{each("i", "I", "ı", "İ")}\u{302}").matches(name("î"))
}

test "any accent but the dot of an i makes another name" {
  expect are_distinct(name_list("Liza Líza Lîza Lïza Lịza Liża Lizȧ"))
}

// No two of these are one name, though they differ only in their marks and the spaces beside them.
const near_names: List<Text> = [
  "O'Neil", "O-Neil", "ONeil", "O Neil", "O''Neil", "O--Neil", "O'-Neil", "O-'Neil", "O' Neil",
  "O - Neil", "'ONeil", "ONeil'", "-ONeil", "ONeil-", "'", "-",
]

test "however two names are typed, they match just if they're the same name" (seed: u64) {
  var typist = Typist.new(seed)
  for one in near_names {
    typed = typist.mention(one)
    expect near_names.filter(other => typist.mention(other).matches(typed)) == [one]
  }
}

// Unicode gives these a mark once case and accents are evened out, so the order of the two matters.
test "a letter that holds a mark, or is another code for one, matches that mark" {
  expect name("\u{149}").matches(name("{each(apostrophes.char_list())}N"))
  expect name(each("O\u{1fef}Neil", "O\u{1ffd}Neil")).matches(name("O'Neil"))
}

test "no other punctuation is taken for an apostrophe or a hyphen" {
  var like_apostrophe = Set<Char>(), like_hyphen = Set<Char>()
  for (first, last) in [(0x20, 0x5ff), (0x2000, 0x22ff), (0x2e00, 0x30ff), (0xfe30, 0xff70)] {
    for code in first..=last {
      char = Char.of(u32(code)) else panic("these ranges have no surrogates")
      typed = Name.of("a{char}b") else continue
      if typed.matches(name("a'b")) { like_apostrophe.add(char) }
      if typed.matches(name("a-b")) { like_hyphen.add(char) }
    }
  }

  expect like_apostrophe == Set.of(apostrophes.char_list())
  expect like_hyphen == Set.of(hyphens.char_list())
}

test "a name is shown with its own mark" {
  typed = "O{each((apostrophes + hyphens).char_list())}Neil"
  expect "{name(typed)}" == typed
}

test "a name is shown as it was typed, with its spaces tidied" {
  expect "{name(" Little  Egret")}" == "Little Egret"
}

test "a name can't be blank, or hold a control character" {
  expect Name.of(each("", " \n", "\u{a0}", "Ann\u{1b}[2J")) is none
}

expect are_distinct(name_list("Ann Bo"))
expect not are_distinct(name_list("Ann Bo ANN"))
