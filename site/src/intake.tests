import test_tabs { BrowserTab, css, open_tab, role, wait }

import ./helpers/actions {
  bring, change_a_copy, choose_earlier, open_a_copy, open_changes, open_first, open_still,
  open_with, paste_chapter, press_keys, rewrite, rewrite_first,
}
import ./helpers/reading { chapter, description, earlier_rows, listed_changes }
import ./helpers/texts { late, long_line, packed }

with test_tabs

test "a pasted chapter grows a strand for each paragraph, and is there after a reload" {
  tab = open_with("It was dark and\nit was cold.\n\nWe left.")
  expect description(tab) == "A cave of 2 strands" and tab.count(role(:dialog)) == 0
  tab.reload()
  expect chapter(tab) == "It was dark and it was cold.\n\nWe left."
}

test "paragraphs stay apart in the dialog, in a paste onto the page, and in a file" {
  tab = open_with("It was 3 a.m.\n{long_line}")
  expect description(tab) == "A cave of 2 strands" and chapter(tab) == "It was 3 a.m.\n{long_line}"
  bring(tab, :paste, "{long_line}\nPart Two\niPhones were no use.")
  expect description(tab) == "A cave of 3 strands"
  bring(tab, :dropped_file, "Bring rope, lamps, etc.\r\nWe left at dawn.")
  expect description(tab) == "A cave of 2 strands"
  expect chapter(tab) == "Bring rope, lamps, etc.\nWe left at dawn."
}

test "paragraphs stay apart when the current text is grown again" {
  tab = open_with("It was late.\nNobody came.")
  rewrite_first(tab, "It was 3 a.m.")
  open_a_copy(tab)
  tab.click("Grow it")
  expect description(tab) == "A cave of 2 strands" and chapter(tab) == "It was 3 a.m.\nNobody came."
}

const packed_joined = "We packed:\nrope two lamps the old map"

// The page says that it joined lines just while it offers to keep them.
fn is_offered(tab: BrowserTab) -> Bool {
  is_said = tab.screen().contains("Some of your lines were joined")
  expect tab.is_visible("Keep my line breaks") == is_said
  is_said
}

fn strand_lengths(tab: BrowserTab) -> List<Int> {
  tab.click(role(:tab, "Text"))
  sentences = tab.texts(css(".sentence"))
  expect description(tab) == "A cave of {sentences.size} strands"
  sentences.map(sentence => Int(sentence.words().list().size))
}

test "the page says when it has joined lines, and can keep them instead" {
  tab = open_with(packed)
  expect strand_lengths(tab) == [2, 6] and is_offered(tab)
  tab.click("Keep my line breaks")
  expect strand_lengths(tab) == [2, 1, 2, 3] and chapter(tab) == packed and not is_offered(tab)
  paste_chapter(tab, "It was late.\nNobody came.")
  expect not is_offered(tab)
  expect earlier_rows(tab) == ["We packed: rope two lamps the old map 8 words"]
  choose_earlier(tab, "We packed: rope two lamps the old map")
  expect strand_lengths(tab) == [2, 1, 2, 3] and chapter(tab) == packed and not is_offered(tab)
}

test "a paste and a file get the offer too, and Undo takes back the keeping and then the text" {
  set_time_limit(120s)
  tab = open_with("Mine.")
  if each(true, false) {
    bring(tab, :paste, packed)
  } else {
    bring(tab, :dropped_file, packed.replace("\n", "\r\n"))
  }

  tab.click("Keep my line breaks")
  expect chapter(tab) == packed
  tab.click("Undo")
  expect chapter(tab) == packed_joined and earlier_rows(tab) == ["Mine. 1 word"]
  tab.click("Undo")
  expect chapter(tab) == "Mine."
}

test "so does the current text when it's grown again" {
  tab = open_with(packed)
  tab.click("Keep my line breaks")
  change_a_copy(tab, "\nchalk")
  tab.click("Grow it")
  tab.click("Keep my line breaks")
  expect chapter(tab) == "{packed}\nchalk"
}

test "keeping the line breaks doesn't lose a chapter that the joined text was the same as" {
  tab = open_with("up and down")
  paste_chapter(tab, "Mine.")
  paste_chapter(tab, "up\nand down")
  tab.click("Keep my line breaks")
  expect earlier_rows(tab) == ["up and down 3 words", "Mine. 1 word"]
}

test "the offer is for the latest text, and stays while the chapter does" {
  set_time_limit(120s)
  tab = open_with("up\nand down")
  bring(tab, :paste, packed)
  wait(10m)
  open_first(tab)
  tab.press("escape")
  expect earlier_rows(tab).size == 1
  for text in ["* * *", packed_joined, packed_joined, packed_joined] { bring(tab, :paste, text) }

  open_first(tab)
  tab.click("Keep my line breaks")
  expect chapter(tab) == packed and not is_offered(tab)
}

test "on a phone, the offer doesn't cover the editor" {
  tab = open_with(packed)
  tab.resize(390, 800)
  open_first(tab)
  expect not tab.bounding_box(css(".toast")).overlaps(tab.bounding_box(css(".editor")))
}

type Lapse = rewrite | paste | undo | earlier | other_tab | dismissal | reload

test "the offer goes when it's dismissed, the chapter changes or the page reloads" {
  set_time_limit(240s)
  tab = open_with("Mine.")
  for lapse in Lapse.all {
    paste_chapter(tab, packed)
    wait(10s)
    expect is_offered(tab)
    match lapse {
      :rewrite => rewrite_first(tab, "We took:")
      :paste => bring(tab, :paste, "Other.")
      :undo => tab.click("Undo")
      :earlier => choose_earlier(tab, "Mine.")
      :other_tab => tab.store(:local, "chapter", `{"text":"Theirs."}`)
      :dismissal => {
        tab.click("Dismiss")
        paste_chapter(tab, packed_joined)
      }
      :reload => tab.reload()
    }

    expect not is_offered(tab)
  }
}

test "the same chapter grows afresh when it's brought in again" {
  tab = open_tab("/")
  tab.set_frame_rate(5)
  wait(4s)
  expect tab.attribute(css("#cave"), "aria-busy") == "false"
  tab.click("Paste a chapter")
  tab.click("Use the sample")
  expect tab.attribute(css("#cave"), "aria-busy") == "true" and tab.is_disabled("Undo")
}

test "pasting onto the page replaces the chapter, and Undo and Redo go back and forth" {
  tab = open_with("First.")
  bring(tab, :paste, "Second.")
  expect chapter(tab) == "Second."
  tab.click("Undo")
  expect chapter(tab) == "First."
  tab.press("ctrl+shift+z")
  expect chapter(tab) == "Second." and tab.is_disabled("Redo")
  tab.press("ctrl+z")
  tab.press("ctrl+z")
  expect chapter(tab) == shelf.sample and tab.is_disabled("Undo")
}

test "text with no words is refused, and the dialog keeps it" {
  tab = open_with("Mine.")
  paste_chapter(tab, "* * *")
  expect tab.is_visible("There are no words in that.")
  tab.press("escape")
  expect chapter(tab) == "Mine."
  tab.click("Paste a chapter")
  expect tab.value("Your chapter") == "* * *"
}

test "the whole text can be edited, and pasting into its field replaces nothing" {
  tab = open_with("Mine.")
  tab.click("Paste a chapter")
  expect tab.is_disabled("Grow it")
  tab.click("Edit the current text")
  expect tab.value("Your chapter") == "Mine."
  tab.paste("Your chapter", " More.")
  tab.click("Close")
  expect chapter(tab) == "Mine."
}

test "Ctrl+Z doesn't put what was deleted earlier into a copy of the text" {
  tab = open_with(late)
  tab.click("Paste a chapter")
  tab.type("Your chapter", "Junk.")
  press_keys(tab, "ctrl+a backspace")
  tab.click("Edit the current text")
  tab.press("ctrl+z")
  expect tab.value("Your chapter") == late
}

test "a copy of the text that was only looked at doesn't linger in the dialog" {
  tab = open_with("Mine.")
  open_a_copy(tab)
  expect tab.is_focused("Your chapter")
  tab.press("escape")
  tab.click("Paste a chapter")
  expect tab.value("Your chapter") == ""
}

test "nor does it linger when a file is opened in its place" {
  tab = open_with("Mine.")
  tab.add_file("one.txt", "text/plain", "From a file.".bytes)
  open_a_copy(tab)
  tab.type(css("input[type=file]"), "one.txt")
  paste_chapter(tab, "Next.")
  expect chapter(tab) == "Next."
}

fn field_after_reload(tab: BrowserTab) -> Text {
  tab.reload()
  tab.click("Paste a chapter")
  tab.value("Your chapter")
}

type Exit = escape | file | drop | other_tab | earlier | reload

test "however the dialog closes, it keeps a copy of the text only if that was changed" {
  set_time_limit(240s)
  tab = open_still()
  tab.add_file("one.txt", "text/plain", "From a file.".bytes)
  for exit in Exit.all {
    for typed in ["", "Typed."] {
      paste_chapter(tab, "Mine.")
      open_a_copy(tab)
      if not typed.is_empty() { tab.type("Your chapter", typed) }
      match exit {
        :escape => tab.press("escape")
        :file => tab.type(css("input[type=file]"), "one.txt")
        :drop => tab.drop_files("Your chapter", ["one.txt"])
        :earlier => tab.click(css(".earlier li:first-child button"))
        :reload => tab.reload()
        :other_tab => {
          tab.store(:local, "chapter", `{"text":"Theirs."}`)
          tab.press("escape")
        }
      }

      tab.click("Paste a chapter")
      expect tab.value("Your chapter") == typed and field_after_reload(tab) == typed
      tab.type("Your chapter", "")
      tab.press("escape")
    }
  }
}

test "what's typed in the dialog is there after a reload, until it's grown or cleared" {
  set_time_limit(120s)
  tab = open_still()
  tab.click("Paste a chapter")
  tab.type("Your chapter", "Half a tho")
  expect field_after_reload(tab) == "Half a tho"
  if each(true, false) { tab.click("Grow it") } else { tab.type("Your chapter", "") }
  expect field_after_reload(tab) == ""
}

test "it's kept even if the chapter comes to say the same" {
  tab = open_still()
  tab.click("Paste a chapter")
  tab.type("Your chapter", "Mine.")
  tab.press("escape")
  bring(tab, :paste, "Mine.")
  expect field_after_reload(tab) == "Mine."
}

test "two tabs share the dialog's text, and a copy that one drops isn't the other's typing" {
  (first, second) = (open_with("Mine."), open_still())
  open_a_copy(first)
  second.click("Paste a chapter")
  second.type("Your chapter", "Typed.")
  expect first.value("Your chapter") == "Typed."
  first.press("escape")
  expect field_after_reload(second) == "Typed."
}

const stale_warning =
  "The chapter has changed since you copied it. Growing this takes out your later changes."

test "the dialog warns that growing an old copy takes out a later rewrite" {
  tab = open_with("It was late. Nobody came.")
  changed = "It was late. Nobody came. We left."
  change_a_copy(tab, " We left.")
  expect not tab.is_visible(stale_warning)
  expect field_after_reload(tab) == changed and not tab.is_visible(stale_warning)
  tab.click("Close")
  rewrite_first(tab, "It was very late.")
  expect field_after_reload(tab) == changed and tab.is_visible(stale_warning)
  tab.click("Grow it")
  expect chapter(tab) == changed and earlier_rows(tab) == ["It was very late. Nobody came. 6 words"]
  expect field_after_reload(tab) == "" and not tab.is_visible(stale_warning)
}

type Change = nothing | rewrite | reverted | paste | same_paste | undo | earlier | other_tab

test "it warns just while the chapter differs from what was copied, however that came about" {
  set_time_limit(240s)
  tab = open_with("New.")
  for change in Change.all {
    paste_chapter(tab, "Mine.")
    change_a_copy(tab, " More.")
    tab.press("escape")
    match change {
      :nothing => {}
      :rewrite | :reverted => rewrite_first(tab, "Mine!")
      :paste => bring(tab, :paste, "Other.")
      :same_paste => bring(tab, :paste, "Mine.")
      :undo => tab.click("Undo")
      :earlier => choose_earlier(tab, "New.")
      :other_tab => tab.store(:local, "chapter", `{"text":"Theirs."}`)
    }

    if change == :reverted { tab.click("Revert") }
    is_changed = change is not (:nothing | :reverted | :same_paste)
    expect (chapter(tab) != "Mine.") == is_changed
    tab.click("Paste a chapter")
    tab.paste("Your chapter", " Still more.")
    expect tab.is_visible(stale_warning) == is_changed

    // Other text that's typed into a cleared field is no copy.
    tab.type("Your chapter", "")
    tab.paste("Your chapter", "New.")
    expect not tab.is_visible(stale_warning)
    tab.click("Grow it")
  }
}

test "a grown copy keeps its chapter's original, and a new paragraph break can be put back" {
  tab = open_with("It was late. Nobody came. We left. We slept.")
  rewrite(tab, "We slept.", "We lay awake.")
  change_a_copy(tab, "")
  tab.type("Your chapter", "It was late.\nNobody came. We left. We lay awake.")
  tab.click("Grow it")
  expect listed_changes(tab)
    == ["It was late. Nobody came.>It was late.¶Nobody came.", "We slept.>We lay awake."]
  expect tab.texts(css(".change h3")) == ["Paragraph 1", "Paragraph 1"]
  tab.click("Put back change 1")
  expect chapter(tab) == "It was late. Nobody came. We left. We lay awake."
}

type Meanwhile = reload | rewrite | paste | carry_over | undone | cleared

test "a copy has the original of the chapter that it came from, whatever happens meanwhile" {
  set_time_limit(240s)
  tab = open_still()
  for meanwhile in Meanwhile.all {
    paste_chapter(tab, "One. Two. {meanwhile.name}.")
    rewrite(tab, "One.", "Un.")
    change_a_copy(tab, " More.")
    tab.press("escape")
    if meanwhile != :reload { rewrite(tab, "Two.", "Deux.") }
    if meanwhile == :paste { bring(tab, :paste, "Other.") }
    if meanwhile is :carry_over | :undone {
      open_changes(tab)
      tab.click("I've carried these over")
    }

    if meanwhile == :undone { tab.click("Undo") }
    typed = field_after_reload(tab)
    if meanwhile == :cleared {
      tab.type("Your chapter", "")
      tab.press("escape")
      tab.click("Paste a chapter")
      tab.paste("Your chapter", typed)
    }

    tab.click("Grow it")
    expect listed_changes(tab).join(" ") == match meanwhile {
      :carry_over => "Deux.>Two. (nothing)>More."
      :cleared => ""
      else => "One.>Un. (nothing)>More."
    }
  }
}

fn copy_with_a_rewrite() -> BrowserTab {
  tab = open_with(late)
  rewrite(tab, "Nobody came.", "Nobody ever came.")
  change_a_copy(tab, "")
  tab
}

const cut_and_paste = "ctrl+a ctrl+x ctrl+v"

test "a copy that's cut or deleted, and comes straight back, keeps its changes" {
  set_time_limit(120s)
  tab = copy_with_a_rewrite()
  press_keys(tab, "{each(cut_and_paste, "ctrl+a backspace ctrl+z")} ctrl+end")
  tab.paste("Your chapter", " Rain fell.")
  tab.click("Grow it")
  expect listed_changes(tab) == ["Nobody came.>Nobody ever came.", "(nothing)>Rain fell."]
}

test "it keeps its warning too" {
  tab = copy_with_a_rewrite()
  tab.paste("Your chapter", " Rain fell.")
  tab.click("Close")
  rewrite(tab, "We left.", "We stayed.")
  tab.click("Paste a chapter")
  expect tab.is_visible(stale_warning)
  press_keys(tab, cut_and_paste)
  expect tab.is_visible(stale_warning)
}

test "another text that takes an emptied copy's place has no changes" {
  tab = copy_with_a_rewrite()
  press_keys(tab, "ctrl+a backspace")
  tab.paste("Your chapter", "We came back.")
  tab.click("Grow it")
  expect chapter(tab) == "We came back." and listed_changes(tab) == []
}

test "a copy that's cut, and pasted back after a reload, leaves its changes with the earlier chapter" {
  tab = copy_with_a_rewrite()
  (copied, one) = (tab.value("Your chapter"), [Text("Nobody came.>Nobody ever came.")])
  press_keys(tab, "ctrl+a ctrl+x")
  expect field_after_reload(tab) == ""
  for text in [copied, " Rain fell."] { tab.paste("Your chapter", text) }
  tab.click("Grow it")
  expect chapter(tab) == "{copied} Rain fell." and listed_changes(tab) == []
  expect earlier_rows(tab) == ["It was late. Nobody ever came. We left. 8 words"]
  choose_earlier(tab, copied)
  expect listed_changes(tab) == one
}

type Detour = empty | give_back | near_miss | reopen | other_tab

// The field holds a copy of an older chapter, so the warning shows just while it's still that copy.
test "an emptied copy is itself again just when its very text comes next, in the same dialog" {
  set_time_limit(240s)
  tab = open_with("Mine.")
  tab.click("Paste a chapter")
  for round in 0..Detour.all.size * Detour.all.size {
    (first, second) = (Detour.all[round / Detour.all.size], Detour.all[round % Detour.all.size])
    var text = "Copy {round}.", is_empty = false, is_copy = true
    tab.store(:local, "draft", `{"copied":"Old.","changed_from":"Older.","text":"` + text + `"}`)
    for detour in [Detour.empty, first, :empty, second, :give_back] {
      match detour {
        :empty => press_keys(tab, "ctrl+a backspace")
        :give_back => if is_empty { tab.paste("Your chapter", text) }
        :near_miss => {
          text += " "
          tab.paste("Your chapter", text)
        }
        :reopen => {
          tab.press("escape")
          tab.click("Paste a chapter")
        }
        :other_tab => {
          tab.store(:local, "draft", `{"text":"Theirs."}`)
          tab.store(:local, "draft", `{"text":""}`)
        }
      }

      is_empty = detour is :empty | :reopen | :other_tab
      is_copy = is_copy and detour is :empty | :give_back
      expect tab.value("Your chapter") == (if is_empty { "" } else { text })
      expect tab.is_visible(stale_warning) == (is_copy and not is_empty)
    }

    expect (tab.stored(:local, "draft") else "").contains("Older.") == is_copy
  }
}

test "a copy keeps its original when its line breaks are kept" {
  tab = open_with(packed)
  tab.click("Keep my line breaks")
  change_a_copy(tab, "\nchalk")
  tab.click("Grow it")
  tab.click("Keep my line breaks")
  expect listed_changes(tab) == ["(nothing)>¶chalk"]
}

test "a dropped text file comes in, and any other file is refused" {
  tab = open_still()
  bring(tab, :dropped_file, "From a file.")
  tab.add_file("two.docx", "application/zip", [0x50, 0x4b, 0, 0xff])
  tab.drop_files(css("#cave"), ["two.docx"])
  expect tab.is_visible("two.docx isn’t plain text. Copy its words and paste them instead.")
  expect chapter(tab) == "From a file."
}

test "a file can be dropped on the dialog" {
  tab = open_still()
  tab.add_file("one.txt", "text/plain", "From a file.".bytes)
  tab.click("Paste a chapter")
  tab.drop_files("Your chapter", ["one.txt"])
  expect chapter(tab) == "From a file."
}

test "a file can be dropped on any other part of the page" {
  tab = open_with("Mine.")
  bring(tab, :paste, "Ours.")
  open_first(tab)
  for i, part in ["#draft", ".toast:first-child", "h1", ".app > header .primary", ".figures"] {
    tab.add_file("{i}.txt", "text/plain", "File {i}.".bytes)
    tab.drop_files(css(part), ["{i}.txt"])
    expect chapter(tab) == "File {i}."
  }
}

test "a second tab follows the first, and can't undo its work" {
  (first, second) = (open_with("Mine."), open_still())
  paste_chapter(second, "Yours.")
  expect chapter(first) == "Yours." and first.is_disabled("Undo")
}

test "a chapter still grows when there's no room to save it" {
  tab = open_still()
  tab.set_storage_full(true)
  paste_chapter(tab, "Unsaved.")
  expect description(tab) == "A cave of 1 strand"
}
