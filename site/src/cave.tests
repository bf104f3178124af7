pub fn cave_of(text: Str) -> Cave { grow(text.char_list(), Abbreviations(abbreviations.usual)) }

pub fn lengths(cave: Cave) -> List<List<Int>> {
  cave.strands.map(strand => cave.segments_of(strand).map(segment => Int(segment.length())))
}

fn shapes(text: Str) -> List<List<Step>> { cave_of(text).segments.map(segment => segment.steps) }

test "each paragraph with words is a strand, and each sentence is as long as its words" {
  cave = cave_of("One\r\n\r\nDr. Lee fell 3.5 m. It hurt.\n* * *\nThe end, at last.\n")
  expect lengths(cave) == [[1], [5, 2], [4]]
  expect cave.segments.map(segment => Int(segment.strand)) == [0, 1, 1, 2]
  expect cave.word_count() == 12
  expect cave_of("") == Cave {}
}

test "an emoji isn't a word, and a line of them grows no strand" {
  expect lengths(cave_of("I love you ❤\u{fe0f}.\n{"❄\u{fe0f}".repeat(3)}\nWe left.")) == [[3], [2]]
}

test "a word with an invisible joiner in it is one word" {
  expect lengths(cave_of("می\u{200c}خواهم")) == [[1]]
}

test "a paragraph is read the same whether or not a line break follows it" {
  paragraph = "Ask Dr. Lee. Bring rope, etc{each("", ".", " -", " ?")}"
  expect cave_of("{paragraph}\n") == cave_of(paragraph)
}

test "a segment knows where its sentence is in the chapter" {
  chars = "“Déjà vu.”\n\n  It fell. 🦇 It flew.".char_list()
  cave = grow(chars, Abbreviations([]))
  expect cave.segments.map(it => Text.from_chars(chars[it.place.from..it.place.to]))
    == ["“Déjà vu.”", "It fell. 🦇", "It flew."]
}

test "a paragraph keeps its shape whatever spaces and neighbors it has" (
  before: Text,
  after: Text,
) {
  paragraph = "Ask Dr. Lee, who knows; or don't. Bring rope, etc"
  ending = each("", ".", "!")
  alone = shapes("{paragraph}{ending}")
  among = shapes("{before}\n  {paragraph}{ending}{each("", " ", "\r")}\n{after}")
  first = shapes(before).size
  expect among[first..first + 2] == alone
}

test "rewriting one sentence leaves the shapes of the others alone" {
  (before, after) =
    (shapes("It fell, hard. It lay. We left."), shapes("It fell, hard. It lay, still. We left."))
  expect [0, 1, 2].map(i => before[i] == after[i]) == [true, false, true]
}

fn sharpest_turn(text: Str) -> Int {
  steps = shapes(text)[0]
  List
      .filled_by(steps.size - 1, i => Int(steps[i + 1].heading) - steps[i].heading)
      .map(it => it.abs())
      .max()
    else 0
}

test "punctuation bends a segment, and a dash bends it more than a comma" {
  plain = sharpest_turn("We went down the rope into the dark.")
  comma = sharpest_turn("We went down the rope, into the dark.")
  dash = sharpest_turn("We went down the rope—into the dark.")
  expect plain < 25 and 40 < comma < dash
}

test "narration that looks like a speaker is taken in, and so is a full stop before an ellipsis" {
  expect lengths(cave_of("“Hello?” Nobody answered.")) == [[3]]
  expect lengths(cave_of("She waited. “…I don’t know.”")) == [[5]]
}

test "a speaker is looked for after “»” only if the speech breaks off" {
  expect lengths(cave_of("«Who’s there?» Mara asked.")) == [[2, 2]]
  expect lengths(cave_of("«But—» Mara said.")) == [[3]]
}
