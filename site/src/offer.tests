import test_tabs { BrowserTab, css, role, wait }

import ./helpers/actions {
  bring, change_a_copy, choose_earlier, open_first, open_with, paste_chapter, rewrite_first,
}
import ./helpers/reading { chapter, description, earlier_rows, listed_changes }
import ./helpers/texts { packed }

with test_tabs

const packed_joined = "We packed:\nrope two lamps the old map"

// The page says that it joined lines just while it offers to keep them.
fn is_offered(tab: BrowserTab) -> Bool {
  is_said = tab.screen().contains("Some of your lines were joined")
  expect tab.is_visible("Keep my line breaks") == is_said
  is_said
}

fn strand_lengths(tab: BrowserTab) -> List<Int> {
  tab.click(role(:tab, "Text"))
  sentences = tab.texts(css(".sentence"))
  expect description(tab) == "A cave of {sentences.size} strands"
  sentences.map(sentence => Int(sentence.words().list().size))
}

test "the page says when it has joined lines, and can keep them instead" {
  tab = open_with(packed)
  expect strand_lengths(tab) == [2, 6] and is_offered(tab)
  tab.click("Keep my line breaks")
  expect strand_lengths(tab) == [2, 1, 2, 3] and chapter(tab) == packed and not is_offered(tab)
  paste_chapter(tab, "It was late.\nNobody came.")
  expect not is_offered(tab)
  expect earlier_rows(tab) == ["We packed: rope two lamps the old map 8 words"]
  choose_earlier(tab, "We packed: rope two lamps the old map")
  expect strand_lengths(tab) == [2, 1, 2, 3] and chapter(tab) == packed and not is_offered(tab)
}

test "a paste and a file get the offer too, and Undo takes back the keeping and then the text" {
  set_time_limit(120s)
  tab = open_with("Mine.")
  if each(true, false) {
    bring(tab, :paste, packed)
  } else {
    bring(tab, :dropped_file, packed.replace("\n", "\r\n"))
  }

  tab.click("Keep my line breaks")
  expect chapter(tab) == packed
  tab.click("Undo")
  expect chapter(tab) == packed_joined and earlier_rows(tab) == ["Mine. 1 word"]
  tab.click("Undo")
  expect chapter(tab) == "Mine."
}

test "so does the current text when it's grown again" {
  tab = open_with(packed)
  tab.click("Keep my line breaks")
  change_a_copy(tab, "\nchalk")
  tab.click("Grow it")
  tab.click("Keep my line breaks")
  expect chapter(tab) == "{packed}\nchalk"
}

test "keeping the line breaks doesn't lose a chapter that the joined text was the same as" {
  tab = open_with("up and down")
  paste_chapter(tab, "Mine.")
  paste_chapter(tab, "up\nand down")
  tab.click("Keep my line breaks")
  expect earlier_rows(tab) == ["up and down 3 words", "Mine. 1 word"]
}

test "the offer is for the latest text, and stays while the chapter does" {
  set_time_limit(120s)
  tab = open_with("up\nand down")
  bring(tab, :paste, packed)
  wait(10m)
  open_first(tab)
  tab.press("escape")
  expect earlier_rows(tab).size == 1
  for text in ["* * *", packed_joined, packed_joined, packed_joined] { bring(tab, :paste, text) }

  open_first(tab)
  tab.click("Keep my line breaks")
  expect chapter(tab) == packed and not is_offered(tab)
}

test "on a phone, the offer doesn't cover the editor" {
  tab = open_with(packed)
  tab.resize(390, 800)
  open_first(tab)
  expect not tab.bounding_box(css(".toast")).overlaps(tab.bounding_box(css(".editor")))
}

type Lapse = rewrite | paste | undo | earlier | other_tab | dismissal | reload

test "the offer goes when it's dismissed, the chapter changes or the page reloads" {
  set_time_limit(240s)
  tab = open_with("Mine.")
  for lapse in Lapse.all {
    paste_chapter(tab, packed)
    wait(10s)
    expect is_offered(tab)
    match lapse {
      :rewrite => rewrite_first(tab, "We took:")
      :paste => bring(tab, :paste, "Other.")
      :undo => tab.click("Undo")
      :earlier => choose_earlier(tab, "Mine.")
      :other_tab => tab.store(:local, "chapter", `{"text":"Theirs."}`)
      :dismissal => {
        tab.click("Dismiss")
        paste_chapter(tab, packed_joined)
      }
      :reload => tab.reload()
    }

    expect not is_offered(tab)
  }
}

test "a copy keeps its original when its line breaks are kept" {
  tab = open_with(packed)
  tab.click("Keep my line breaks")
  change_a_copy(tab, "\nchalk")
  tab.click("Grow it")
  tab.click("Keep my line breaks")
  expect listed_changes(tab) == ["(nothing)>¶chalk"]
}
