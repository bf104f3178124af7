fn words_in(text: Str) -> List<Text> {
  chars = text.char_list()
  find(chars).map(word => Text.from_chars(chars[word.from..word.to]))
}

test "spaces and punctuation part words" {
  expect words_in("  “Wait,” she said—twice…(really)--no ")
    == ["Wait", "she", "said", "twice", "really", "no"]
  expect words_in("one,two\u{a0}three\r\nfour") == ["one", "two", "three", "four"]
}

test "punctuation that holds a word together stays in it" {
  expect words_in("don't won’t half-lit and/or e.g.")
    == ["don't", "won’t", "half-lit", "and/or", "e.g"]
  expect words_in("3.14, .5, 1,000 at 9:30.") == ["3.14", ".5", "1,000", "at", "9:30"]
  expect words_in("wait...5 more") == ["wait", "5", "more"]
}

test "words may be in any alphabet" {
  expect words_in("Déjà vu, cafe\u{301}s; пещера 🦇") == ["Déjà", "vu", "cafe\u{301}s", "пещера"]
}

test "punctuation alone has no words" {
  expect words_in(each("", " ", "* * *", "…?!", "- . -")) == []
}

test "the letters and digits are Unicode's, and the fractions" {
  for code in 0..0x250 {
    c = Char.of(code) else panic("there are no surrogates this low")
    expect is_letter_or_digit(c) == (unicode.is_word_char(c) or c is '¼' | '½' | '¾')
  }

  expect words_in("⅐ ⅞ ⅟ ² ⁴") == ["⅐", "⅞"]
}

// The characters that have a Unicode property.
fn having(property: Str) -> List<Char> {
  ranges = unicode.property_ranges(property) else panic("Unicode has no such property")
  var found = List<Char>()
  for range in ranges.chunks(2) {
    for code in range[0]..=range[1] { found.push(Char.of(code) else panic("it's a surrogate")) }
  }

  found
}

test "a character that can't be seen is never a word, and parts one only if it's a space" {
  for c in having("Default_Ignorable_Code_Point") {
    expect words_in("{c} a{c} {c}b —{c}.") == ["a", "b"]
    expect words_in("a{c}b").size == (if is_space(c) { 2 } else { 1 })
  }
}

test "an emoji is a word only if it's a letter or a digit, in whatever style it's drawn" {
  style = each("", "\u{fe0e}", "\u{fe0f}", "\u{fe0f}\u{20e3}", "\u{fe0f}\u{200d}🔥")
  for c in having("Emoji") {
    expect words_in("{c}{style}").size == (if unicode.is_letter(c) or c.is_digit() { 1 } else { 0 })
  }
}

const marks = ("!\"#$%&'()*+,-./:;<=>?@[\\]^_`\{|}~" + "\u{ad}\u{2010}\u{2011}–—‘’“”…").char_list()

test "just these hold letters or digits together" {
  links = "&'-./@_\u{ad}\u{2010}\u{2011}’"
  expect marks.filter(c => words_in("a{c}b").size == 1) == links.char_list()
  expect marks.filter(c => words_in("a{c}2").size == 1) == links.char_list()
  expect marks.filter(c => words_in("1{c}b").size == 1) == links.char_list()
  expect marks.filter(c => words_in("1{c}2").size == 1) == (links + ",:").char_list().sorted()
  for c in marks { expect words_in("a{c} {c}b {c}") == ["a", "b"] }
}

test "of any two marks, only a period and then an apostrophe or a hyphen hold a word together" {
  (left, right) = (each("a", "É", "1"), each("b", "2"))
  for first in marks {
    for second in marks {
      holds = first == '.' and second is '\'' | '’' | '-' | '\u{2010}' | '\u{2011}'
      expect (words_in("{left}{first}{second}{right}").size == 1) == holds
      expect words_in("{left}{first}{second} {first}{second}b") == [left, "b"]
    }
  }
}

test "the spaces of word processors and web pages are spaces" {
  pasted = " \t\n\r\u{c}\u{a0}\u{2000}\u{2009}\u{200b}\u{2028}\u{2029}\u{202f}\u{3000}\u{feff}"
  expect pasted.char_list().all(c => is_space(c))
}
