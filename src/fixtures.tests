// Short ways to write the values that tests need.
import ./names { Name }

pub fn name(text: Str) -> Name { Name.of(text) else panic("a test's name is valid") }

// Makes a name of each word.
pub fn name_list(words: Str) -> List<Name> { words.words().map(word => name(word)) }
