// The commands that the writer doesn't count as tries, such as looking around and comments.
import unicode

pub type Words = Text
  where is_word_list(it),
    "takes words with commas between them, and a word can't be empty or have a space in it"

fn is_word_list(text: Str) -> Bool {
  text.split(',').all(word => not word.is_empty() and not word.chars.any(c => c.is_space()))
}

// An empty one covers no command.
pub type IgnoreList { keys: Set<Text> = Set(), marks: List<u8> = [] }

pub fn IgnoreList.empty() -> IgnoreList { IgnoreList {} }

pub fn IgnoreList.of(words: Words) -> IgnoreList {
  var list = IgnoreList.empty()
  for word in words.split(',') {
    list.keys.add(unicode.name_key(word))
    if word.size == 1 and is_punctuation(word[0]) { list.marks.push_unique(word[0]) }
  }

  list
}

fn is_punctuation(byte: u8) -> Bool { byte is '!'..='/' | ':'..='@' | '['..='`' | '{'..='~' }

// Whether the command's first word is listed, or begins with a mark that is.
pub fn IgnoreList.covers(self, command: Str) -> Bool {
  if @keys.is_empty() { return false }  // Spares a run without `--ignore` the work below.

  first = unicode.words(command).first() else return false
  @marks.has(first[0]) or @keys.has(unicode.name_key(first))
}
