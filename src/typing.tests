// The many ways in which volunteers type one name. It's written from README.md, and shares nothing
// with the code that matches names.
import random { Rng }
import unicode
import ./fixtures { name }
import ./names { Name }

pub const apostrophes = "'\u{2018}\u{2019}\u{2bb}\u{2bc}\u{60}\u{b4}"
pub const hyphens = "-\u{2010}\u{2011}\u{2012}\u{2013}\u{2014}\u{2212}"

// The first and last code of each range of characters.
pub const spaces: List<(Int, Int)> = [
  (0x9, 0xd),
  (0x20, 0x20),
  (0x85, 0x85),
  (0xa0, 0xa0),
  (0x1680, 0x1680),
  (0x2000, 0x200a),
  (0x2028, 0x2029),
  (0x202f, 0x202f),
  (0x205f, 0x205f),
  (0x2800, 0x2800),
  (0x3000, 0x3000),
]

pub const invisibles: List<(Int, Int)> = [
  (0xad, 0xad),
  (0x34f, 0x34f),
  (0x115f, 0x1160),
  (0x17b4, 0x17b5),
  (0x180b, 0x180f),
  (0x200b, 0x200d),
  (0x2060, 0x2065),
  (0x206a, 0x206f),
  (0x3164, 0x3164),
  (0xfe00, 0xfe0f),
  (0xfeff, 0xfeff),
  (0xffa0, 0xffa0),
  (0xfff0, 0xfffc),
  (0x1bca0, 0x1bca3),
  (0x1d159, 0x1d159),
  (0x1d173, 0x1d17a),
  (0xe0000, 0xe0fff),
]

pub type Typist { rng: Rng, introduced: Map<Text, Name> = Map() }

pub fn Typist.new(seed: u64) -> Typist { Typist { rng: random.new(seed) } }

// Types the name with any marks of the same kinds, and any case, spacing and invisible characters.
pub fn Typist.mention(edit self, plain: Str) -> Name {
  var typed = ""
  for char in plain.chars {
    choices = match char {
      '\'' => apostrophes.char_list()
      '-' => hyphens.char_list()
      ' ' => [' ', @any_of(spaces)]
      // Turkish pairs i with İ and ı with I, where other languages pair i with I.
      'i' | 'I' | 'ı' | 'İ' => "iIıİ".char_list()
      else => [char, unicode.lower_char(char), unicode.upper_char(char)]
    }

    typed.push_char(choices[@rng.below(choices.size)])
    if @rng.below(8) == 0 {
      typed.push_char(@any_of(if char == ' ' { spaces } else { invisibles }))
    }
  }

  if @rng.below(8) == 0 { typed.push_char(@any_of(spaces)) }
  name(typed)
}

fn Typist.any_of(edit self, ranges: [(Int, Int)]) -> Char {
  (first, last) = ranges[@rng.below(ranges.size)]
  Char.of(u32(first + @rng.below(last - first + 1))) else panic("the ranges have no surrogates")
}

// The same, where the name comes in. This is the spelling to show from then on.
pub fn Typist.introduce(edit self, plain: Str) -> Name {
  typed = @mention(plain)
  @adopt(plain, typed)
  typed
}

// Notes that a mention has turned out to bring the name in.
pub fn Typist.adopt(edit self, plain: Str, typed: Name) { @introduced[plain] = typed }

// The spelling that this name was last brought in with.
pub fn Typist.latest(self, typed: Name) -> Name {
  @introduced.values().first_where(other => other.key == typed.key) else typed
}

pub fn Typist.as_introduced(self, plain: Str) -> Name {
  @introduced.get(plain) else panic("the name has been introduced")
}
