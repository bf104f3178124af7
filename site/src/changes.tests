import ./cave { cave_of }

// A "/" stands for a line break.
fn reading(text: Str) -> Reading {
  plain = text.replace("/", "\n")
  Reading { chars: plain.char_list(), cave: Frozen.of(cave_of(plain)) }
}

fn between(original: Str, chapter: Str) -> List<Change> {
  list(reading(original), reading(chapter))
}

fn Change.brief(self) -> Text { "{@paragraph} {@after else "-"} [{@was}>{@now}]" }

fn briefly(original: Str, chapter: Str) -> Text {
  between(original, chapter).map(change => change.brief()).join(" ")
}

fn put_back(original: Str, chapter: Str, change: Change) -> Text {
  Text.from_chars(
    differences.put_back(reading(original).chars, reading(chapter).chars, change.place)
  ).replace("\n", "/")
}

test "sentences are rewritten, added and deleted, and neighbors in a paragraph make one change" {
  for (chapter, expected) in [
    ("Go. Up. No./Oh. Ah.", ""),
    ("Go. Down. No./Oh. Ah.", "1 Go. [Up.>Down.]"),
    ("Run. Up. Yes./Oh. Ah.", "1 - [Go.>Run.] 1 Up. [No.>Yes.]"),
    ("Go. Down. /Oh. Ah.", "1 Go. [Up. No.>Down.]"),
    ("Go. Up. Yes./Ho. Ah.", "1 Up. [No.>Yes.] 2 No. [Oh.>Ho.]"),
    ("Go. Up. No. So./Ho. Oh. Ah.", "1 No. [>So.] 2 No. [>Ho.]"),
    ("Go. Up. No./", "2 No. [Oh. Ah.>]"),
    ("Go and Up. No./Oh. Ah.", "1 - [Go. Up.>Go and Up.]"),
    ("Go.  Down.  No./Oh. Ah.", "1 Go. [Up.>Down.]"),
  ] {
    expect briefly("Go. Up. No./Oh. Ah.", chapter) == expected
  }
}

test "an added paragraph begins with a line break, and each is a change of its own" {
  for (original, chapter, expected) in [
    ("Go./Up.", "Go./Oh. Ah./Up.", "1 Go. [>¶Oh. Ah.]"),
    ("Go.//Up.", "Go.//Oh.//Up.", "1 Go. [>¶¶Oh.]"),
    ("Go.//Up.", "Go./Oh./Up.", "1 Go. [>¶Oh.]"),
    ("Go.", "Go./Oh./Ah.", "1 Go. [>¶Oh.] 1 Go. [>¶Ah.]"),
    ("Go.", "Oh./Ah./Go.", "1 - [>¶Oh.] 1 - [>¶Ah.]"),
    ("Go.", "Go. So./Oh.", "1 Go. [>So.] 1 Go. [>¶Oh.]"),
    ("We ran./Up.", "We ran on./Oh./Up.", "1 - [We ran.>We ran on.] 1 We ran. [>¶Oh.]"),
    ("", "Oh.", "1 - [>¶Oh.]"),
    ("Go./Oh./Ah./Up.", "Go./Up.", "2 Go. [¶Oh.>] 3 Oh. [¶Ah.>]"),
  ] {
    expect briefly(original, chapter) == expected
  }
}

test "any other difference takes in the sentence on each side" {
  for (original, chapter, expected) in [
    ("Go. Up. No. Oh.", "Go. Up./No. Oh.", "1 Go. [Up. No.>Up.¶No.]"),
    ("Go./Up./No.", "Go./Up. No.", "2 Go. [Up.¶No.>Up. No.]"),
    ("Go./* * */Up.", "Go./Up.", "1 - [Go.¶* * *¶Up.>Go.¶Up.]"),
    ("Go./* * */Up.", "Go./#/Up.", "1 - [Go.¶* * *¶Up.>Go.¶#¶Up.]"),
    ("Go./Up.", "Go.//Up.", "1 - [Go.¶Up.>Go.¶¶Up.]"),
    ("Go./Up.", "Go./\tUp.", "1 - [Go.¶Up.>Go.¶\tUp.]"),
    ("Go. Up.", "Go./Oh./Up.", "1 - [Go. Up.>Go.¶Oh.¶Up.]"),
    ("Go. Up. No.", "Go./Up./No.", "1 - [Go. Up. No.>Go.¶Up.¶No.]"),
    ("Go. Up.", "Go. Up./", "1 Go. [Up.>Up.¶]"),
    ("Go. Up.", "Go.  Up.", "1 - [Go. Up.>Go.  Up.]"),
    ("Go. Up.", " Go. Up. ", "1 - [Go. Up.> Go. Up. ]"),
    ("Go. No. Up.", " Go. No. Up. ", "1 - [Go.> Go.] 1 No. [Up.>Up. ]"),
    ("Go./Up.", " Go./Up.", "1 - [Go.> Go.]"),
    ("Go./One/It was late.", "Go./One It was late.", "2 Go. [One¶It was late.>One It was late.]"),
    (
      "Go./Up and on and on.",
      "Go./Up/and on/and on.",
      "2 Go. [Up and on and on.>Up¶and on¶and on.]",
    ),
    ("Go. Up. No.", "Go. Oh./Ah. No.", "1 Go. [Up.>Oh.¶Ah.]"),
  ] {
    expect briefly(original, chapter) == expected
  }
}

test "a line break that parts a new paragraph from a line is never another change's" {
  expect briefly("Go./* * */Up.", "Go./Oh./Ah./Up.") == "1 - [Go.¶* * *>Go.¶Oh.] 1 Go. [>¶Ah.]"
}

table Bit  | text: Str {
  no       | "No."
  why      | "“Why not?”"
  long     | "We went down, and on."
  unended  | "and"
  title    | "Dr."
  space    | " "
  wide     | "\u{a0}"
  line     | "/"
  blank    | "//"
  ornament | "/* * */"
}

fn prose(bits: [(Bit, Bool)]) -> Text {
  bits.map(((bit, is_spaced)) => "{bit.text}{if is_spaced { " " } else { "" }}").join("")
}

test "between any two chapters, putting back the changes in any order leads to the original" (
  start: List<(Bit, Bool)>,
  was: List<(Bit, Bool)>,
  now: List<(Bit, Bool)>,
  end: List<(Bit, Bool)>,
  choices: [u8; 7],
) {
  original = prose(start + was + end)
  var chapter = prose(start + now + end), turns = 0

  // What's left is compared afresh each time, and one change may then turn out to be several.
  most_turns = original.size + chapter.size
  while chapter != original {
    found = between(original, chapter)
    expect turns < most_turns and found.all(change => change.was != change.now)

    // Nothing was left for `differences` to catch.
    expect found.map(it => it.place) == grouping.guess(reading(original), reading(chapter))
    chapter = put_back(original, chapter, found[Int(choices[turns % 7]) % found.size])
    turns += 1
  }

  expect between(original, chapter).is_empty()
}

type Edit = keep | rewrite | delete | add_after
type Edits = List<Edit> where it.size > 0

// This works out the changes from what the writer did, a paragraph at a time.
test "the changes are the writer's edits, and putting one back leaves the others as they were" (
  paragraphs: List<Edits>,
  has_blank_lines: Bool,
) {
  var was = List<Text>(), now = List<Text>(), expected = List<Text>(), previous = "-"
  for p, edits in paragraphs {
    var old_line = List<Text>(), new_line = List<Text>()
    var lost = List<Text>(), gained = List<Text>(), after = copy previous
    for s, step in edits + [Edit.keep] {
      sentence = "Old {p} {s}."
      if step is :keep | :add_after {
        if not (lost + gained).is_empty() {
          expected.push("{p + 1} {after} [{lost.join(" ")}>{gained.join(" ")}]")
        }

        if s == edits.size { break }
        (lost, gained, after) = ([], [], sentence)
        new_line.push(sentence)
      } else {
        lost.push(sentence)
      }

      if step is :rewrite | :add_after {
        gained.push("New {p} {s}.")
        new_line.push("New {p} {s}.")
      }

      old_line.push(sentence)
      previous = sentence
    }

    was.push(old_line.join(" "))
    now.push(new_line.join(" "))
  }

  parting = if has_blank_lines { "//" } else { "/" }
  (original, chapter) = (was.join(parting), now.join(parting))
  found = between(original, chapter)
  expect found.map(change => change.brief()) == expected
  for i, change in found.first_items(8) {
    expect briefly(original, put_back(original, chapter, change))
      == (expected[..i] + expected[i + 1..]).join(" ")
  }
}

test "the list as plain text" {
  expect as_text(
    between(
      "It was late./Nobody came./We left. We slept.",
      "/Nobody came./We left. It rained. We slept.",
    )
  )
    == "Paragraph 1\nWas: It was late.\nNow: (nothing)\n\nParagraph 3\nAfter: We left.\nWas: (nothing)\nNow: It rained."
}
