import ./cave { cave_of, lengths }
import ./helpers/texts { long_line }

fn unwrapped(text: Str) -> Text { unwrap(text, Abbreviations(abbreviations.usual)) }

// The lengths of each strand's sentences.
fn strands(text: Str) -> List<List<Int>> { lengths(cave_of(unwrapped(text))) }

test "text with a line that's too long to have been wrapped keeps its paragraphs" {
  expect strands("It was 3 a.m.\n{long_line}") == [[4], [29]]
  expect strands("{long_line}\nPart Two\niPhones were no use.") == [[29], [2], [4]]
}

test "text in which no line begins with a small letter keeps its paragraphs" {
  expect strands("Bring rope, lamps, etc.\nWe left at dawn.") == [[4], [4]]
  title = "Chapter One: In Which the Door in the Hill Is Opened"
  expect strands("{title}\nThe door had been shut for forty years.") == [[11], [8]]
}

test "Unicode's paragraph separator parts paragraphs" {
  expect strands("Chapter One\u{2029}It was dark.\u{2029}We left.") == [[2], [3], [2]]
}

test "a wrapped line has up to 120 characters, not counting its ending" {
  (letter, ending) = (each("a", "é", "𐐨"), each("\n", "\r\n", "\r"))
  expect strands("{letter.repeat(120)}{ending}and so on.") == [[4]]
  expect strands("{letter.repeat(121)}{ending}and so on.") == [[1], [3]]
}

test "one line that begins with a small letter shows that the others were wrapped too" {
  text = """
    She had gone down to the village to ask Dr.
    Lee about the map, but the surgery was shut
    and nobody came.
    """
  expect strands(text) == [[22]]
}

test "wrapped lines are joined, even where a sentence ends with the line" {
  text = """
    Chapter One
    The door in the hill had been shut for
    forty years before the day Mara came.
    Then she put her shoulder to it, and
    It gave way.
    Cold came out of the hill and went to
    London.

    The end.
    """
  expect unwrapped(text).lines() == [
    "Chapter One",
    "The door in the hill had been shut for forty years before the day Mara came. Then she put her shoulder to it, and It gave way.",
    "Cold came out of the hill and went to London.",
    "",
    "The end.",
  ]
}

test "paragraphs that have a line each are left alone" {
  text = "Chapter One\n“Is this the way down?” she asked him.\n“It’s the only way that I know of.”\nok.\n\n"
  expect unwrapped(text) == text
  long = "{"It went on. ".repeat(12)}They left at 4 p.m.\nNext day it rained."
  expect unwrapped(long) == long
}

test "a line break after an abbreviation, or before a small letter, isn't the end of a paragraph" {
  expect unwrapped("Ask ex-Gen.\nLee to\ncome.") == "Ask ex-Gen. Lee to come."
  expect unwrapped("Ask him—Dr.\nLee—to\ncome.") == "Ask him—Dr. Lee—to come."
  expect unwrapped("Ask “Dr.\r\n  Lee” to \r\ncome.\r\nNow.") == "Ask “Dr. Lee” to come.\nNow."
}

test "nothing but spaces and line breaks is ever changed" (lines: List<Text>) {
  text = lines.join(each("\n", " and so it went on and on and on\n"))
  expect unwrapped(text).words().list() == text.replace("\u{2029}", "\n").words().list()
}

// Whether the lines are joined for reaching the margin. None of them begins with a small letter.
fn joins(lines: [Text]) -> List<Bool> {
  found = unwrapped("{lines.join("\n")}\n\nand so on").lines()
  lines[1..].map(line => not found.any(paragraph => paragraph.starts_with(line)))
}

fn line_of(letter: Str, width: Int, ending: Str = "") -> Text {
  "{letter.repeat(width - ending.char_count())}{ending}"
}

test "a block has a margin only from 30 characters on" {
  expect joins([line_of("É", 30), "End."]) == [true]
  expect joins([line_of("É", 29), "End."]) == [false]
}

test "a line reaches the margin at three quarters of the longest" {
  expect joins([line_of("A", 40), line_of("É", 30), "End."]) == [true, true]
  expect joins([line_of("A", 40), line_of("É", 29), "End."]) == [true, false]
}

test "at least half of the full lines have to be unfinished, not counting the last" {
  (open, shut) = (line_of("A", 40), line_of("B", 40, ending: "."))
  expect joins([open, shut, line_of("C", 40, ending: ".")]) == [true, true]
  expect joins([open, shut, line_of("C", 40, ending: "."), line_of("D", 40)])
    == [false, false, false]
}

test "a small letter joins only a line that's unfinished" {
  for ending in ".?!…:—)\"”'’»".chars {
    expect unwrapped("So{ending} \nand on") == "So{ending} \nand on"
  }

  expect unwrapped("So{each("", ",", ";", "-")}\nand on").lines().size == 1
}

// A line is drawn by its parts, so that a test knows its length and its first letter without
// reading it.
table Indent | text: Str {
  flush      | ""
  spaces     | "  "
  tab        | "\t"
  no_break   | "\u{a0}"
}

table Opening | text: Str | is_small: Bool {
  capital     | "We"      | false
  accented    | "Été"     | false
  quoted      | "“and"    | false
  digit       | "3rd"     | false
  caseless    | "洞"      | false
  small       | "and"     | true
  small_greek | "και"     | true
}

table Closing  | text: Str {
  open         | " and"
  stop         | " down."
  quote        | " down.”"
  abbreviation | " etc."
  hyphen       | " half-"
  space        | " 3. "
}

table Width | columns: Int {
  short     | 20
  narrow    | 40
  usual     | 70
  limit     | 120
  over      | 121
}

type Line = prose(Indent, Opening, Closing, Width) | blank | stars

fn Line.text(self) -> Text {
  match self {
    :prose(indent, opening, closing, width) => {
      start = "{indent.text}{opening.text} "
      filler = "é".repeat(width.columns - start.char_count() - closing.text.char_count())
      "{start}{filler}{closing.text}"
    }
    :blank => ""
    :stars => "* * *"
  }
}

fn words_of(text: Str) -> List<Text> {
  cave_of(text).segments.flat_map(segment => segment.sentence.words.map(word => word.text))
}

test "unless text is wrapped, it's kept as it is and each line with words is a strand" (
  lines: List<Line>,
) {
  texts = lines.map(line => line.text())
  pasted = texts.join(each("\n", "\r\n", "\r", "\u{2029}"))
  is_wrapped = not lines.any(line => line is :prose(_, _, _, :over))
    and lines.any(line => line is :prose(_, opening, _, _) and opening.is_small)
  if not is_wrapped {
    expect unwrapped(pasted) == texts.join("\n")
    expect strands(pasted) == texts.flat_map(text => lengths(cave_of(text)))
  }

  expect words_of(unwrapped(pasted)) == texts.flat_map(text => words_of(text))
}

test "the pasted lines are offered just when a line break was taken out" (lines: List<Line>) {
  texts = lines.map(line => line.text())
  pasted = texts.join(each("\n", "\r\n", "\r", "\u{2029}"))
  arrival = take_in(pasted, Abbreviations(abbreviations.usual))
  if arrival.text.bytes.count(byte => byte == '\n') < lines.size - 1 {
    expect arrival.unjoined == texts.join("\n")
  } else {
    expect arrival.unjoined is none
  }
}

test "a small letter after any indent is a sign of wrapping" (indent: Indent, opening: Opening) {
  expect strands("Ask Dr.\n{indent.text}{opening.text}").size
    == (if opening.is_small { 1 } else { 2 })
}

test "nothing is joined across a blank line" (above: List<Line>, below: List<Line>) {
  (top, bottom) = (above.map(line => line.text()), below.map(line => line.text()))
  blank = each("", " \t", "\u{a0}")
  lines = unwrapped((top + ["Ask Dr.", blank, "and so on"] + bottom).join("\n")).lines()
  expect List
    .filled_by(lines.size - 2, i => i)
    .any(
      i => lines[i].ends_with("Ask Dr.")
        and lines[i + 1] == blank
        and lines[i + 2].starts_with("and so")
    )
}

test "the wrapped paragraphs that README.md gives as limits go as it says" {
  indented = "    We went down into the hill at dawn, and\nthe rope held all the way to the bottom.\n    Nobody had been there before us, or so\nwe thought."
  expect strands(indented).size == 1
  two_lines = "We went down into the hill at dawn.\nThe rope held."
  expect strands("{indented}\n\n{two_lines}")[1..] == [[8], [3]]
}
