import ./abbreviations { Abbreviations }
import ./cave { cave_of }

fn rewritten(text: Str, index: Int, draft: Str) -> Rewrite {
  var rewrite = Rewrite(text.char_list(), cave_of(text).segments[index].place)
  rewrite.set_draft(draft)
  rewrite
}

fn Rewrite.copied(self) -> Text { Text.from_chars(@chapter()) }

fn Rewrite.growing(self) -> Cave { cave.grow(@preview(), Abbreviations(abbreviations.usual)) }

fn Rewrite.is_warned(self) -> Bool { @runs_on(@growing(), Abbreviations(abbreviations.usual)) }

fn words_of(grown: Cave) -> List<List<Text>> {
  grown.segments.map(segment => segment.sentence.words.map(word => word.text))
}

test "a draft never fuses with a neighbor that no space parts it from" {
  expect rewritten("And then…Nothing.", 0, "And then.").copied() == "And then. Nothing."
  expect rewritten("Stop!Go.", 0, "Sto").copied() == "Sto Go."
  expect rewritten("“Go”.Then we left.", 1, "5 left.").copied() == "“Go”. 5 left."
  expect rewritten("Stop!Go.", 0, "‘Stop.’").copied() == "‘Stop.’ Go."
}

test "no space is added where none is needed" {
  expect rewritten("And then…Nothing.", 0, "So then...").copied() == "So then...Nothing."
  expect rewritten("Stop!Go.", 1, "Run.").copied() == "Stop!Run."
  expect rewritten("Stop!Go!Run.", 1, "").copied() == "Stop!Run."
}

test "a half-typed sentence is held apart from the next, whatever space follows it" {
  space = each(" ", "  ", "\t", "\u{a0} ", "\u{2003}")
  rewrite = rewritten("One.{space}Two.", 0, "Half")
  expect words_of(rewrite.growing()) == [["Half"], ["Two"]] and rewrite.is_warned()
  expect rewrite.copied() == "Half{space}Two."
}

test "a half-typed sentence at the end of its paragraph leaves the next paragraph alone" {
  rewrite = rewritten("One.\nTwo.", 0, "Half")
  expect rewrite.growing().strands.size == 2 and not rewrite.is_warned()
}

test "a draft that ends in a listed abbreviation is shown running on" {
  rewrite = rewritten("One. Two.", 0, "Ask Dr.")
  expect words_of(rewrite.growing()) == [["Ask", "Dr", "Two"]]
  expect rewrite.is_warned()
}

test "a draft that has an ending doesn't run on" {
  rewrite = rewritten("One. Two.", 0, "Whole{each(".", "?", "!", "…", ".”")}")
  expect not rewrite.is_warned()
}

test "a draft is still held apart when a space is put in before it" {
  rewrite = rewritten("“Go”.Then go. Two.", 1, "5 left")
  expect words_of(rewrite.growing()) == [["Go"], ["5", "left"], ["Two"]]
  expect rewrite.segments(rewrite.growing()) == Span { from: 1, to: 2 }
}

test "a deleted sentence takes one space along, and no line break" {
  expect rewritten("One. Two.  Three.", 1, "").copied() == "One.  Three."
  expect rewritten("One. Two.\nThree.", 1, "").copied() == "One. \nThree."
}

table Scrap  | text: Str {
  small      | "cave"
  capital    | "Été"
  title      | "Dr"
  digit      | "5"
  dot        | "."
  stop       | ". "
  bang       | "!"
  ellipsis   | "…"
  hyphen     | "-"
  apostrophe | "’"
  fraction   | "½"
  quote      | "”"
  emoji      | "🦇"
  space      | " "
  no_break   | "\u{a0}"
  line_break | "\n"
}

fn text_of(scraps: [Scrap]) -> Text { scraps.map(scrap => Text(scrap.text)).join("") }

test "the warning is given just when the draft's last word won't end a sentence" {
  (opening, draft) = (each("", "One. "), each("Half", "Try B", "Ask Dr", "“Who", "(See etc"))
  for ending in ["", ",", ".", "?", "?”", "…", ".).", ". “", ". And", ".\nAnd", "\n"] {
    for rest in [" Two.", " I left.", " 3 came.", " and so.", " Mara said.", "\nTwo.", ""] {
      var rewrite = Rewrite("{opening}Old.{rest}".char_list(), Span {
        from: opening.size,
        to: opening.size + 4,
      })

      rewrite.set_draft("{draft}{ending}")
      expect rewrite.is_warned() == rewrite.is_joined_on_done(rest)
    }
  }
}

// Whether no sentence of the saved chapter stops where the words of `rest` begin.
fn Rewrite.is_joined_on_done(self, rest: Str) -> Bool {
  var words_left = cave_of(rest).word_count()
  for segment in reverse cave_of(@copied()).segments {
    if words_left > 0 { words_left -= segment.length() }
  }

  words_left < 0
}

test "whatever is typed, the other sentences keep their words, and Revert puts it all back" (
  chapter: List<Scrap>,
  typed: List<Scrap>,
) {
  (text, draft) = (text_of(chapter), text_of(typed))
  before = words_of(cave_of(text))
  for index in 0..min(before.size, 4) {
    var rewrite = rewritten(text, index, draft)
    own = words_of(cave_of(draft)).flatten()
    expected = before[..index].flatten() + own + before[index + 1..].flatten()
    expect words_of(cave_of(rewrite.copied())).flatten() == expected

    // The chosen segments have all of the draft's words.
    (growing, first) = (rewrite.growing(), before[..index].flatten().size)
    (grown, chosen) = (words_of(growing), rewrite.segments(growing))
    expect grown.flatten() == expected
    if not own.is_empty() {
      expect grown[..chosen.from].flatten().size <= first
      expect grown[..chosen.to].flatten().size >= first + own.size
    }

    rewrite.revert()
    expect rewrite.copied() == text and rewrite.preview() == text.char_list()
    expect rewrite.segments(cave_of(text)) == Span { from: index, to: index + 1 }
  }
}
