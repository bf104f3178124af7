fn sentences_in(text: Str, listed: [Text] = abbreviations.usual) -> List<Sentence> {
  read(text.char_list(), Abbreviations(listed))
}

// Shows each cut as a bar.
fn cut(text: Str, listed: [Text] = abbreviations.usual) -> Text {
  sentences_in(text, listed: listed).map(sentence => sentence.text).join("|")
}

fn lengths_in(text: Str) -> List<Int> { sentences_in(text).map(it => Int(it.words.size)) }

test "a stop, a question or an exclamation ends a sentence, and so does the paragraph" {
  expect cut("  It fell. Did it?  It did! No stop \n") == "It fell.|Did it?|It did!|No stop"
  expect cut("it fell. so did i.") == "it fell.|so did i."
  expect cut("One; two: three, four—Five.") == "One; two: three, four—Five."
  expect sentences_in(" * * * ") == []
}

test "a decimal point doesn't end a sentence, but a stop after a number does" {
  expect cut("It was 3.5 m, or .75 of it. Pi is 3.14. 2 came.")
    == "It was 3.5 m, or .75 of it.|Pi is 3.14.|2 came."
}

test "no listed abbreviation ends a sentence, whatever follows it" {
  entry = abbreviations.usual[each(0..abbreviations.usual.size)]
  text = "See {each(entry, entry.upper_ascii())}{each(" ", "” ", ") ", "\n", ".. ", ". ", "—” ")}Then go."
  expect cut(text) == text
}

test "the page opens with the common abbreviations listed, and not those that are also words" {
  text = "Mr. Mrs. Ms. Dr. Prof. Rev. Capt. Col. Gen. Lt. Sgt. Jr. Sr. St. Mt. Ave. Inc. Ltd. Co. U.S. U.K. Ph.D. a.m. p.m. e.g. i.e. etc. vs. cf. approx. vol. pp. End."
  expect cut(text) == text
  expect cut("No. Jan. End.") == "No.|Jan.|End."
}

test "only the abbreviations on the list count" {
  expect cut("See Fig. Two. Ask Dr. Lee.") == "See Fig.|Two.|Ask Dr. Lee."
  expect cut("See Fig. Two. Ask Dr. Lee.", listed: ["fig."]) == "See Fig. Two.|Ask Dr.|Lee."
}

test "a question mark after an abbreviation still ends the sentence" {
  expect cut("At 5 p.m.? Yes.") == "At 5 p.m.?|Yes."
}

test "so does a full stop after the bracket or the quotation mark that closes round it" {
  expect cut("Bring gear (rope, etc.). Then go.") == "Bring gear (rope, etc.).|Then go."
  expect cut("It said “5 p.m.”. We went.") == "It said “5 p.m.”.|We went."
}

test "past a closing bracket or quotation mark, an abbreviation is read as any word is" {
  closing = "{each(")", "]", "”", "’", "\"", "'", "»", "”)")}{each("", ".", ".,", "…", "...", "!")}"
  for next in ["Then", "then", "I", "3"] {
    for entry in ["etc.", "5p.m."] {
      expect cut("See {entry}{closing} {next} go.")
        == cut("See rope{closing} {next} go.").replace("rope", entry)
    }
  }
}

test "a question mark or an exclamation mark that opens the next word ends nothing" {
  text = each("We met Dr. !Xabbu there.", "We met the !Kung there.", "It dates from ?1850 or so.")
  expect cut(text) == text
  expect sentences_in(text).map(it => it.pattern()) == [[:stop]]
  expect cut("We left. !Xabbu stayed.") == "We left.|!Xabbu stayed."
}

test "nor does a period that opens the next word" {
  text = each("We chose the .NET one.", "Open a .txt file.", "It was the “.com” boom.")
  expect cut(text) == text
  expect sentences_in(text).map(it => it.pattern()) == [[:stop]]
  expect cut("It fell . Then . . .Nothing.") == "It fell .|Then . .|.Nothing."
}

test "one that's set off by spaces, or by none, still ends its sentence" {
  expect cut("Quoi ? Stop!Go. Non !") == "Quoi ?|Stop!|Go.|Non !"
  expect sentences_in("Quoi ? Non !").map(it => it.pattern()) == [[:question], [:exclamation]]
}

test "a listed abbreviation counts when it's the last part of a longer word" {
  text = "See {each("anti-U.S.", "ex\u{2011}Gen.", "Mr/Mrs.", "Lt.Col.", "ex-Lt.Col.")} Lee."
  expect cut(text) == text
  expect cut("A half-lit. The 1st. A tetc. I'd. Go.", listed: ["St.", "etc.", "d."])
    == "A half-lit.|The 1st.|A tetc.|I'd.|Go."
}

test "it counts after a number or an ampersand too, and may have periods of its own" {
  text = "See {each("5p.m.", "9:30A.M.", "300pp.", "Mr&Mrs.", "Smith&Co.", "B.A.Ph.D.")} Lee."
  expect cut(text) == text
}

test "no listed abbreviation ends a sentence, whatever digit or sign it's written against" {
  listed = Abbreviations(abbreviations.usual)
  for c in ("23456789!\"#$%&()*+,-./:;<=>?@[\\]^_`\{|}~\u{2010}\u{2011}–—‘“…❤").chars {
    for entry in abbreviations.usual {
      // "2st." would be an ordinal number.
      if c.is_digit() and entry == "St." { continue }
      last = read("See x{c}{entry} Lee.".char_list(), listed).last() else panic("it has words")
      expect last.text.ends_with("{entry} Lee.")
    }
  }
}

test "the end of an ordinal number or of a longer spelling isn't an abbreviation" {
  word = each("21st", "2ND", "3rd", "4th", "first", "fir\u{ad}st", "déjàst", "did'st", "did’st")
  expect cut("The {word}. Go.", listed: ["St.", "nd.", "Rd.", "Th."]) == "The {word}.|Go."
}

test "an abbreviation's period doesn't part a quotation from who spoke it" {
  text = "“At 5 p.m.{each("?", "!", "?!")}” Mara asked."
  expect cut(text) == text
}

test "initials don't end a sentence" {
  expect cut("J. M. Barrie went. So did I. We left.") == "J. M. Barrie went.|So did I.|We left."
}

test "an initial has to be a capital, with a period and a space" {
  expect cut("Ask É. Zola. Try plan B. Then go.") == "Ask É. Zola.|Try plan B. Then go."
  expect cut("Take a. Take 3. Take OK. “Take B.” Go.") == "Take a.|Take 3.|Take OK.|“Take B.”|Go."
  expect cut("J.M. Barrie went.") == "J.M. Barrie went."
  expect cut("J.M. Barrie went.", listed: ["J.M."]) == "J.M. Barrie went."
}

test "initials may be written together, or with no-break spaces" {
  expect lengths_in("J.K. Rowling met C.S. Lewis.") == [5]
  expect lengths_in("I.M. Pei built it.") == [4]
  expect lengths_in("J.\u{a0}M.\u{a0}Barrie wrote it.") == [5]
  expect lengths_in("We flew to L.A. It rained.") == [6]
  expect lengths_in("So did I. Then we left.") == [3, 3]
}

test "a period before an apostrophe or a hyphen doesn't cut its word" {
  expect lengths_in(each("He took J.R.’s hat.", "He took J.R.'s hat.")) == [4]
  expect lengths_in(each("She joined an L.A.-based firm.", "It was Sammy Jr.’s hat.")) == [5]
  expect lengths_in("The U.S.-U.K. talks failed.") == [4]
  expect lengths_in("It was J.R.’s. We left.") == [3, 2]
}

test "a period before a dash, a closing quotation mark or a raised digit still ends its sentence" {
  for text in ["He left.—Then she came.", "He left.--Then she came.", "‘He left.’ So it goes."] {
    expect lengths_in(text) == [2, 3]
  }

  expect lengths_in("It was done.² Then we left.") == [3, 3]
}

test "a fraction is counted, in its own sentence" {
  expect cut("Ok. ½ cup.") == "Ok.|½ cup." and lengths_in("Ok. ½ cup.") == [1, 2]
  expect lengths_in("Add 1½ cups.") == [3]
}

test "beside any sign, and before any abbreviation, each fraction is read as a digit is" {
  for fraction in "¼½¾⅐⅑⅒⅓⅔⅕⅖⅗⅘⅙⅚⅛⅜⅝⅞".chars {
    for before in ["", "a", "1", ".", "1.", "1,", "1:", "…", "a.-", "a. ", "“"] {
      for after in ["", "b", ".", ".2", ",2", ":2", ".’s", "p.m.", "st.", "?"] {
        (text, plain) = ("Add {before}{fraction}{after} Go.", "Add {before}5{after} Go.")
        expect cut(text).replace("{fraction}", "5") == cut(plain)
        expect lengths_in(text) == lengths_in(plain)
      }
    }
  }
}

table Part | text: Str | is_capital: Bool {
  plain    | "J"       | true
  accented | "É"       | true
  pronoun  | "I"       | true
  small    | "k"       | false
  digit    | "3"       | false
  pair     | "OK"      | false
  three    | "BBC"     | false
}

test "a word is read as an initial just if all its parts are single capitals, and it isn't I" (
  first: Part,
  others: List<Part>,
) {
  parts = [first] + others
  word = parts.map(part => "{part.text}.").join("")
  are_initials = parts.all(part => part.is_capital) and word != "I."
  patterns = sentences_in("Ask {word}{each(" ", "\u{a0}", "\u{202f}")}Lee!").map(it => it.pattern())
  if are_initials {
    expect patterns == [[:exclamation]]
  } else {
    expect patterns == [[:stop], [:exclamation]]
  }
}

test "a question or an exclamation goes on only into a small letter" {
  mark = each("?", "!", "?!", "?…")
  expect cut("Oh{mark} été. Oh{mark} Été. Oh{mark} 3 came. Oh{mark} 洞.")
    == "Oh{mark} été.|Oh{mark}|Été.|Oh{mark}|3 came.|Oh{mark}|洞."
}

test "each verb of speech keeps a speaker with the quotation, in each kind of quotation marks" {
  verbs = "said says asked asks cried called shouted whispered replied answered muttered yelled demanded exclaimed"
  quotation = "Who{each("?", "!")}{each("”", "’", "\"", "'")}"
  for verb in verbs.words() {
    text = "{quotation} Mara {verb}."
    expect cut(text) == text
  }
}

test "anything else after a quotation begins a sentence" {
  rest = each(
    "He said so.",
    "She said so.",
    "They said so.",
    "We said so.",
    "You said so.",
    "It says so.",
    "Well, said Mara.",
    "The doctor said so.",
    "Mara.",
  )
  expect cut("“Who?” {rest}") == "“Who?”|{rest}"
  expect cut("Who? Mara asked. (Who?) Mara asked. “Go.” Mara said.")
    == "Who?|Mara asked.|(Who?)|Mara asked.|“Go.”|Mara said."
}

test "a period with a comma, a colon or a semicolon isn't a full stop" {
  text = "Ask Bros.{each(",", ":", ";")} They know."
  expect cut(text) == text
}

test "quotation marks stay with their sentence, and so does who spoke" {
  expect cut("“Go.” “Why?” she asked. (No reason.) Fine.")
    == "“Go.”|“Why?” she asked.|(No reason.)|Fine."
  expect cut("“Who?” Mara asked. “Me!” I said.") == "“Who?” Mara asked.|“Me!” I said."
  expect cut("“Who?” He said nothing. “Who?” Mara ran.")
    == "“Who?”|He said nothing.|“Who?”|Mara ran."
}

test "speech that breaks off at a dash ends its sentence" {
  text = each("“I was going to—” He turned away.", `"I was going to--" He turned away.`)
  expect lengths_in(text) == [4, 3]
  expect sentences_in(text)[0].pattern() == [:dash]
}

test "a dash ends nothing before a speaker, after an abbreviation, or with no quotation to close" {
  expect lengths_in(each("“But—” Mara said.", "“But—” she began.", `He said—"Stop."`)) == [3]
  expect lengths_in(each("“Ask Dr.—” He stopped.", "She saw it—London.")) == [4]
}

test "a quotation breaks off at each kind of dash, quotation mark and space" {
  speech = "But{each("—", "–", "―", "--", "---", " —")}{each("”", "’", "\"", "'", "»")}"
  for space in [" ", "\u{a0}", "\t"] {
    for rest in [
      "He said so.", "Mara ran.", "I left.", "Éva.", "“Mara said so.”", "Well, said I.",
    ] {
      expect cut("{speech}{space}{rest}") == "{speech}|{rest}"
    }

    for rest in ["Mara said.", "I asked.", "he left.", "3 came.", "“no.”"] {
      expect cut("{speech}{space}{rest}") == "{speech}{space}{rest}"
    }
  }
}

test "a hyphen isn't a dash, and a quotation mark that opens ends nothing" {
  text = each("“But-” He left.", "He said—“ Stop.”", `He said— "Stop."`, "“But—”He left.")
  expect cut(text) == text
}

test "an ellipsis ends a sentence only before a capital" {
  expect cut("Well… maybe. Well... I see. And then . . . Nothing.")
    == "Well… maybe.|Well... I see.|And then . . .|Nothing."
}

test "two dots are an ellipsis too, and it goes on into a digit or into I alone" {
  expect cut("Well.. maybe.. No… 3 came… I left… It fell.")
    == "Well.. maybe..|No… 3 came… I left…|It fell."
}

test "an ellipsis goes on into I’m and I'll" {
  expect lengths_in("Well… I’m not sure.") == [4]
  expect lengths_in("Well... I'll go.") == [3]
  expect lengths_in("Well… It’s late.") == [1, 2]
}

test "after any punctuation, each contraction of I is read as I is" {
  gap = each("… ", "…", "... ", " . . . ", "…” “", ". ", "? ", "!” ", "—” ", ", ", " (etc.)… ")
  for ending in ["m", "d", "ll", "ve"] {
    for word in ["I’{ending}", "I'{ending}"] {
      expect cut("Well{gap}{word} go.") == cut("Well{gap}I go.").replace("I", word)
    }
  }
}

test "a word that only looks like one begins a sentence after an ellipsis" {
  word = each("Ill", "Id", "I’s", "I-95", "It’ll", "We’ve", "I’mma")
  expect cut("Well… {word} go.") == "Well…|{word} go."
}

test "the guesses that README.md gives as limits go as it says" {
  expect sentences_in("To the U.S. Then home.", listed: []).size == 1
  for text in [
    "A next-gen. Then go.",
    "In 20 ms. Then go.",
    "All done.12 Then go.",
    "She left… I’m alone now.",
  ] {
    expect sentences_in(text).size == 1
  }

  for text in [
    "“Stop!” Dr. Lee said.",
    "“But—” Dr. Lee said.",
    "“But—” Mara began.",
    "“I think—” Mara paused “—that we should go.”",
    "(J.K.) Rowling",
    "J.-P. Sartre",
    "Well… I’d’ve gone.",
  ] {
    expect sentences_in(text).size == 2
  }
}

test "a sentence's pattern leaves out the periods of abbreviations and decimals" {
  expect sentences_in("Dr. Lee, at 3.5 m; fell (hard)! Rope, etc.").map(it => it.pattern())
    == [[:comma, :semicolon, :bracket, :exclamation], [:comma, :stop]]
}

table Scrap  | text: Str {
  word       | "cave"
  name       | "Mara"
  title      | "Dr"
  number     | "3"
  dot        | "."
  space      | " "
  stop       | ". "
  question   | "? "
  quote      | "\""
  comma      | ","
  dash       | "—"
  line_break | "\n"
}

test "the sentences' texts are the paragraph's, apart from the spaces between" (
  scraps: List<Scrap>,
) {
  chars = scraps.map(scrap => "{scrap.text}").join("").char_list()
  var done = 0
  found = read(chars, Abbreviations(abbreviations.usual))
  for sentence in found {
    expect chars[done..sentence.span.from].all(c => words.is_space(c))
    expect sentence.words.all(
      word => sentence.span.has(word.span.from) and sentence.span.has(word.span.to - 1)
    )
    done = sentence.span.to
  }

  expect found.is_empty() or chars[done..].all(c => words.is_space(c))
}
