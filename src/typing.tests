// The many ways in which volunteers type one name. It's written from README.md, and shares nothing
// with the code that matches names.
import random { Rng }
import unicode
import ./fixtures { name }
import ./names { Name }

pub const apostrophes = "'\u{2018}\u{2019}\u{2bb}\u{2bc}\u{60}\u{b4}"
pub const hyphens = "-\u{2010}\u{2011}\u{2012}\u{2013}\u{2014}\u{2212}"

pub type Typist { rng: Rng, introduced: Map<Text, Name> = Map() }

pub fn Typist.new(seed: u64) -> Typist { Typist { rng: random.new(seed) } }

// Types the name with any marks of the same kinds, and any case, spacing and invisible characters.
pub fn Typist.mention(edit self, plain: Str) -> Name {
  var typed = ""
  for char in plain.chars {
    choices = match char {
      '\'' => apostrophes.char_list()
      '-' => hyphens.char_list()
      ' ' => " \t\u{a0}".char_list()
      // Turkish pairs i with İ and ı with I, where other languages pair i with I.
      'i' | 'I' | 'ı' | 'İ' => "iIıİ".char_list()
      else => [char, unicode.lower_char(char), unicode.upper_char(char)]
    }

    typed.push_char(choices[@rng.below(choices.size)])
    if @rng.below(8) == 0 {
      typed.add(if char == ' ' { " " } else { "\u{200b}" })
    }
  }

  name(typed)
}

// The same, where the name comes in. This is the spelling to show from then on.
pub fn Typist.introduce(edit self, plain: Str) -> Name {
  typed = @mention(plain)
  @adopt(plain, typed)
  typed
}

// Notes that a mention has turned out to bring the name in.
pub fn Typist.adopt(edit self, plain: Str, typed: Name) { @introduced[plain] = typed }

// The spelling that this name was last brought in with.
pub fn Typist.latest(self, typed: Name) -> Name {
  @introduced.values().first_where(other => other.key == typed.key) else typed
}

pub fn Typist.as_introduced(self, plain: Str) -> Name {
  @introduced.get(plain) else panic("the name has been introduced")
}
