import ./cave { cave_of }

// A letter for each sentence: "d" for dialogue, and "n" for narration.
fn kinds(text: Str) -> Text {
  find(text.char_list(), cave_of(text).segments).map(it => if it { "d" } else { "n" }).join("")
}

expect kinds(each("", "“", "“”\n* * *")) == ""

test "speech lasts until its own closing mark" {
  (opening, closing) = each(("“", "”"), ("‘", "’"), (`"`, `"`))
  expect kinds("It fell. {opening}We went. We came.{closing} It lay. {opening}Go.{closing} Oh.")
    == "nddndn"
  other = each("”", "’", `"`, "'", "»")
  expect kinds("{opening}We went.{other} We came.") == (if other == closing { "dn" } else { "dd" })
}

test "speech ends with its paragraph, even one that has no words" {
  opening = each("“", "‘", `"`)
  expect kinds("{opening}We went. We came.\nIt lay.\n  {opening}Go. Now.") == "ddndd"
  expect kinds("{opening}\nIt lay.") == "n"
  expect kinds("{opening}We went.\u{2028}We came.") == "dd"
}

test "a ’ with a letter right after it closes nothing, though any other closing mark does" {
  expect kinds(each("‘We didn’t. Go.’ Oh.", "‘Get ’em. Go.’ Oh.", "‘C’était. Go.’ Oh.")) == "ddn"
  expect kinds("‘Wait…’Nothing came. Oh.") == "ddd"
  expect kinds(each("“Wait…”Nothing came. Oh.", `"Wait…"Nothing came. Oh.`)) == "dnn"
}

test "marks inside speech open nothing, and a straight ' never counts" {
  expect kinds(each("“Say ‘go.” It lay.", `“Say "go.” It lay.`, "‘Say “go.’ It lay.")) == "dn"
  expect kinds("“Say “go.” It lay.") == "dn"
  expect kinds("'We went. We came.' It's late.") == "nnn"
  expect kinds("It lay.” It fell.’ Oh.") == "nnn"
}

test "only the first word decides, whatever comes before it" {
  expect kinds("He called it “home”. He said, “Go. Go now.” Oh.") == "nndn"
  expect kinds("🦇 It fell.\n  (“…go,” he said.) “” It lay. —“’Tis late.”") == "ndnd"
}

test "the guess goes wrong where README.md says that it does" {
  expect kinds(each("“Go,” he said, and crossed the yard.", "“Home” was a strong word.")) == "d"
  expect kinds(each(`It was a 6" nail. Oh.`, "He got ‘em. Oh.", "„Geh.“ Oh.")) == "nd"
  expect kinds(`“Go." Oh.`) == "dd"
  expect kinds(each("He said, “Go.”", "'Go.'", "«Go.»", "—Go.")) == "n"
  expect kinds("“We went.\nWe came.”") == "dn"
  expect kinds(each("‘The boys’ room. Go.’", "‘I’m goin’ home. Go.’", "‘In ’99. Go.’")) == "dn"
  expect kinds("“Say “home” now. Go.”") == "dn"
}

table Scrap   | text: Str {
  word        | "Go"
  number      | "9"
  stop        | ". "
  ellipsis    | "…"
  line        | "\n"
  open_double | "“"
  shut_double | "”"
  open_single | "‘"
  shut_single | "’"
  straight    | `"`
  tick        | "'"
}

// Whether the last character of this much of a paragraph is in speech. It skips from each
// opening mark to its closing one.
fn ends_in_speech(before: [Char]) -> Bool {
  start = before.find_where(c => c is '“' | '‘' | '"') else return false
  for at in start + 1..before.size - 1 {
    if [before[start], before[at]] is ['“', '”'] | ['"', '"']
        or (before[start] == '‘' and before[at] == '’' and before[at + 1] is not 'G' | 'o') {
      return ends_in_speech(before[at + 1..])
    }
  }

  true
}

test "dialogue is what a plain reading of each paragraph finds" (scraps: List<Scrap>) {
  text = scraps.map(scrap => scrap.text).join("")
  (chars, cave) = (text.char_list(), cave_of(text))
  expect find(chars, cave.segments) == cave.segments.map(segment => {
    from = cave.strands[segment.strand].place.from
    ends_in_speech(chars[from..from + segment.sentence.words[0].span.from + 1])
  })
}

// The runs with the switch off, and then on.
fn glowing(text: Str) -> List<List<(Int, Int)>> {
  [false, true].map(skips => {
    runs_in(text, cave_of(text), Similarity {}, skips).map(run => (Int(run.from), Int(run.to)))
  })
}

test "dialogue breaks a run, and what's left on each side glows if it has four sentences" {
  (two, four, spoken) = ("It fell. ".repeat(2), "It fell. ".repeat(4), "“It fell.” ")
  expect glowing("{two}{spoken}{two}") == [[(0, 5)], []]
  expect glowing("{four}{spoken}{four}") == [[(0, 9)], [(0, 4), (5, 9)]]
  expect glowing("{spoken}{four}{spoken}") == [[(0, 6)], [(1, 5)]]
  expect glowing("") == [[], []]
}

test "narration gets back a sentence that a longer run of dialogue had taken" {
  expect glowing(
    "“Go. Go. Go. Go.” It fell down. It fell down the well. It lay at the end. It was wet all over."
  ) == [[(0, 5)], [(4, 8)]]
}
