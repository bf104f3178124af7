fn unwrapped(text: Str) -> Text { unwrap(text, Abbreviations(abbreviations.usual)) }

test "wrapped lines are joined, even where a sentence ends with the line" {
  text = """
    Chapter One
    The door in the hill had been shut for
    forty years before the day Mara came.
    Then she put her shoulder to it, and
    It gave way.
    Cold came out of the hill and went to
    London.

    The end.
    """
  expect unwrapped(text).lines() == [
    "Chapter One",
    "The door in the hill had been shut for forty years before the day Mara came. Then she put her shoulder to it, and It gave way.",
    "Cold came out of the hill and went to London.",
    "",
    "The end.",
  ]
}

test "paragraphs that have a line each are left alone" {
  text = "Chapter One\n“Is this the way down?” she asked him.\n“It’s the only way that I know of.”\nok.\n\n"
  expect unwrapped(text) == text
  long = "{"It went on. ".repeat(12)}They left at 4 p.m.\nNext day it rained."
  expect unwrapped(long) == long
}

test "a line break after an abbreviation, or before a small letter, isn't the end of a paragraph" {
  expect unwrapped("Ask “Dr.\r\n  Lee” to \r\ncome.\r\nNow.") == "Ask “Dr. Lee” to come.\nNow."
}

test "nothing but spaces and line breaks is ever changed" (lines: List<Text>) {
  text = lines.join(each("\n", " and so it went on and on and on\n"))
  expect unwrapped(text).words().list() == text.words().list()
}
