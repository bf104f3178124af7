import test_tabs { BrowserTab, css, open_tab, role, wait }

import ./helpers/actions {
  bring, change_a_copy, choose_earlier, open_a_copy, open_first, open_still, open_with,
  paste_chapter, rewrite_first,
}
import ./helpers/reading { chapter, description, earlier_rows, listed_changes }
import ./helpers/texts { long_line, packed }

with test_tabs

test "a pasted chapter grows a strand for each paragraph, and is there after a reload" {
  tab = open_with("It was dark and\nit was cold.\n\nWe left.")
  expect description(tab) == "A cave of 2 strands" and tab.count(role(:dialog)) == 0
  tab.reload()
  expect chapter(tab) == "It was dark and it was cold.\n\nWe left."
}

test "paragraphs stay apart in the dialog, in a paste onto the page, and in a file" {
  tab = open_with("It was 3 a.m.\n{long_line}")
  expect description(tab) == "A cave of 2 strands" and chapter(tab) == "It was 3 a.m.\n{long_line}"
  bring(tab, :paste, "{long_line}\nPart Two\niPhones were no use.")
  expect description(tab) == "A cave of 3 strands"
  bring(tab, :dropped_file, "Bring rope, lamps, etc.\r\nWe left at dawn.")
  expect description(tab) == "A cave of 2 strands"
  expect chapter(tab) == "Bring rope, lamps, etc.\nWe left at dawn."
}

test "paragraphs stay apart when the current text is grown again" {
  tab = open_with("It was late.\nNobody came.")
  rewrite_first(tab, "It was 3 a.m.")
  open_a_copy(tab)
  tab.click("Grow it")
  expect description(tab) == "A cave of 2 strands" and chapter(tab) == "It was 3 a.m.\nNobody came."
}

const packed_joined = "We packed:\nrope two lamps the old map"

// The page says that it joined lines just while it offers to keep them.
fn is_offered(tab: BrowserTab) -> Bool {
  is_said = tab.screen().contains("Some of your lines were joined")
  expect tab.is_visible("Keep my line breaks") == is_said
  is_said
}

fn strand_lengths(tab: BrowserTab) -> List<Int> {
  tab.click(role(:tab, "Text"))
  sentences = tab.texts(css(".sentence"))
  expect description(tab) == "A cave of {sentences.size} strands"
  sentences.map(sentence => Int(sentence.words().list().size))
}

test "the page says when it has joined lines, and can keep them instead" {
  tab = open_with(packed)
  expect strand_lengths(tab) == [2, 6] and is_offered(tab)
  tab.click("Keep my line breaks")
  expect strand_lengths(tab) == [2, 1, 2, 3] and chapter(tab) == packed and not is_offered(tab)
  paste_chapter(tab, "It was late.\nNobody came.")
  expect not is_offered(tab)
  expect earlier_rows(tab) == ["We packed: rope two lamps the old map 8 words"]
  choose_earlier(tab, "We packed: rope two lamps the old map")
  expect strand_lengths(tab) == [2, 1, 2, 3] and chapter(tab) == packed and not is_offered(tab)
}

test "a paste and a file get the offer too, and Undo takes back the keeping and then the text" {
  set_time_limit(120s)
  tab = open_with("Mine.")
  if each(true, false) {
    bring(tab, :paste, packed)
  } else {
    bring(tab, :dropped_file, packed.replace("\n", "\r\n"))
  }

  tab.click("Keep my line breaks")
  expect chapter(tab) == packed
  tab.click("Undo")
  expect chapter(tab) == packed_joined and earlier_rows(tab) == ["Mine. 1 word"]
  tab.click("Undo")
  expect chapter(tab) == "Mine."
}

test "so does the current text when it's grown again" {
  tab = open_with(packed)
  tab.click("Keep my line breaks")
  change_a_copy(tab, "\nchalk")
  tab.click("Grow it")
  tab.click("Keep my line breaks")
  expect chapter(tab) == "{packed}\nchalk"
}

test "keeping the line breaks doesn't lose a chapter that the joined text was the same as" {
  tab = open_with("up and down")
  paste_chapter(tab, "Mine.")
  paste_chapter(tab, "up\nand down")
  tab.click("Keep my line breaks")
  expect earlier_rows(tab) == ["up and down 3 words", "Mine. 1 word"]
}

test "the offer is for the latest text, and stays while the chapter does" {
  set_time_limit(120s)
  tab = open_with("up\nand down")
  bring(tab, :paste, packed)
  wait(10m)
  open_first(tab)
  tab.press("escape")
  expect earlier_rows(tab).size == 1
  for text in ["* * *", packed_joined, packed_joined, packed_joined] { bring(tab, :paste, text) }

  open_first(tab)
  tab.click("Keep my line breaks")
  expect chapter(tab) == packed and not is_offered(tab)
}

test "on a phone, the offer doesn't cover the editor" {
  tab = open_with(packed)
  tab.resize(390, 800)
  open_first(tab)
  expect not tab.bounding_box(css(".toast")).overlaps(tab.bounding_box(css(".editor")))
}

type Lapse = rewrite | paste | undo | earlier | other_tab | dismissal | reload

test "the offer goes when it's dismissed, the chapter changes or the page reloads" {
  set_time_limit(240s)
  tab = open_with("Mine.")
  for lapse in Lapse.all {
    paste_chapter(tab, packed)
    wait(10s)
    expect is_offered(tab)
    match lapse {
      :rewrite => rewrite_first(tab, "We took:")
      :paste => bring(tab, :paste, "Other.")
      :undo => tab.click("Undo")
      :earlier => choose_earlier(tab, "Mine.")
      :other_tab => tab.store(:local, "chapter", `{"text":"Theirs."}`)
      :dismissal => {
        tab.click("Dismiss")
        paste_chapter(tab, packed_joined)
      }
      :reload => tab.reload()
    }

    expect not is_offered(tab)
  }
}

test "the same chapter grows afresh when it's brought in again" {
  tab = open_tab("/")
  tab.set_frame_rate(5)
  wait(4s)
  expect tab.attribute(css("#cave"), "aria-busy") == "false"
  tab.click("Paste a chapter")
  tab.click("Use the sample")
  expect tab.attribute(css("#cave"), "aria-busy") == "true" and tab.is_disabled("Undo")
}

test "pasting onto the page replaces the chapter, and Undo and Redo go back and forth" {
  tab = open_with("First.")
  bring(tab, :paste, "Second.")
  expect chapter(tab) == "Second."
  tab.click("Undo")
  expect chapter(tab) == "First."
  tab.press("ctrl+shift+z")
  expect chapter(tab) == "Second." and tab.is_disabled("Redo")
  tab.press("ctrl+z")
  tab.press("ctrl+z")
  expect chapter(tab) == shelf.sample and tab.is_disabled("Undo")
}

test "text with no words is refused, and the dialog keeps it" {
  tab = open_with("Mine.")
  paste_chapter(tab, "* * *")
  expect tab.is_visible("There are no words in that.")
  tab.press("escape")
  expect chapter(tab) == "Mine."
  tab.click("Paste a chapter")
  expect tab.value("Your chapter") == "* * *"
}

test "a copy keeps its original when its line breaks are kept" {
  tab = open_with(packed)
  tab.click("Keep my line breaks")
  change_a_copy(tab, "\nchalk")
  tab.click("Grow it")
  tab.click("Keep my line breaks")
  expect listed_changes(tab) == ["(nothing)>¶chalk"]
}

test "a dropped text file comes in, and any other file is refused" {
  tab = open_still()
  bring(tab, :dropped_file, "From a file.")
  tab.add_file("two.docx", "application/zip", [0x50, 0x4b, 0, 0xff])
  tab.drop_files(css("#cave"), ["two.docx"])
  expect tab.is_visible("two.docx isn’t plain text. Copy its words and paste them instead.")
  expect chapter(tab) == "From a file."
}

test "a file can be dropped on the dialog" {
  tab = open_still()
  tab.add_file("one.txt", "text/plain", "From a file.".bytes)
  tab.click("Paste a chapter")
  tab.drop_files("Your chapter", ["one.txt"])
  expect chapter(tab) == "From a file."
}

test "a file can be dropped on any other part of the page" {
  tab = open_with("Mine.")
  bring(tab, :paste, "Ours.")
  open_first(tab)
  for i, part in ["#draft", ".toast:first-child", "h1", ".app > header .primary", ".figures"] {
    tab.add_file("{i}.txt", "text/plain", "File {i}.".bytes)
    tab.drop_files(css(part), ["{i}.txt"])
    expect chapter(tab) == "File {i}."
  }
}

test "a second tab follows the first, and can't undo its work" {
  (first, second) = (open_with("Mine."), open_still())
  paste_chapter(second, "Yours.")
  expect chapter(first) == "Yours." and first.is_disabled("Undo")
}

test "a chapter still grows when there's no room to save it" {
  tab = open_still()
  tab.set_storage_full(true)
  paste_chapter(tab, "Unsaved.")
  expect description(tab) == "A cave of 1 strand"
}
