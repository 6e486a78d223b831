fn covers(words: Words, command: Str) -> Bool { IgnoreList.of(words).covers(command) }

test "a word covers the commands whose first word it is, whatever their case or spacing" {
  command = each("x", "X door", "  x  me", "\tx\tme", "\u{a0}x\u{a0}me", "Look under rug", "écoute")
  expect covers("LOOK,x,ÉCOUTE", command)
}

test "a word covers no other command" {
  expect not covers("look,x,i", each("xyzzy", "in", "loo", "look.", "press x", "look,x", "", " "))
}

test "a single ASCII punctuation mark covers every command that begins with it" {
  marks = "!\"#$%&'()*+-./:;<=>?@[\\]^_`\{|}~"
  for byte in u8('!')..='~' {
    if byte == ',' { continue }

    word = "{Char(byte)}"
    expect covers(word, "  {word}typo") == marks.bytes.has(byte)
    expect covers(word, word) and covers(word, "{word} typo") and not covers(word, "é{word}")
  }
}

test "two marks, or one that isn't ASCII, are a word like any other" {
  word = each("**", "*a", "¿", "…")
  expect covers(word, "{word} typo") and not covers(word, "{word}typo")
}

test "an empty word, or one with a space in it, is refused" {
  text = each("", ",", "look,", ",look", "look,,i", "look under", "look, x", "x\t", "a\u{a0}b")
  expect Words.of(text) is none
}

test "an empty list covers nothing" (command: Text) {
  expect not IgnoreList.empty().covers(command)
}

test "a listed word covers itself with anything after it" (words: Words, rest: Text) {
  for word in words.split(',') { expect covers(words, " {word} {rest}") }
}
