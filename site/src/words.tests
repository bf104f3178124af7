fn words_in(text: Str) -> List<Text> {
  chars = text.char_list()
  find(chars).map(word => Text.from_chars(chars[word.from..word.to]))
}

test "spaces and punctuation part words" {
  expect words_in("  “Wait,” she said—twice…(really)--no ")
    == ["Wait", "she", "said", "twice", "really", "no"]
  expect words_in("one,two\u{a0}three\r\nfour") == ["one", "two", "three", "four"]
}

test "punctuation that holds a word together stays in it" {
  expect words_in("don't won’t half-lit and/or e.g.")
    == ["don't", "won’t", "half-lit", "and/or", "e.g"]
  expect words_in("3.14, .5, 1,000 at 9:30.") == ["3.14", ".5", "1,000", "at", "9:30"]
  expect words_in("wait...5 more") == ["wait", "5", "more"]
}

test "words may be in any alphabet" {
  expect words_in("Déjà vu, cafe\u{301}s; пещера 🦇") == ["Déjà", "vu", "cafe\u{301}s", "пещера"]
}

test "punctuation alone has no words" {
  expect words_in(each("", " ", "* * *", "…?!", "- . -")) == []
}
