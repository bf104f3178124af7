import test_tabs { BrowserTab, css }

import ./helpers/actions {
  bring, change_a_copy, choose_earlier, open_a_copy, open_changes, open_still, open_with,
  paste_chapter, press_keys, rewrite, rewrite_first,
}
import ./helpers/reading { chapter, earlier_rows, listed_changes }
import ./helpers/texts { late }

with test_tabs

test "the whole text can be edited, and pasting into its field replaces nothing" {
  tab = open_with("Mine.")
  tab.click("Paste a chapter")
  expect tab.is_disabled("Grow it")
  tab.click("Edit the current text")
  expect tab.value("Your chapter") == "Mine."
  tab.paste("Your chapter", " More.")
  tab.click("Close")
  expect chapter(tab) == "Mine."
}

test "Ctrl+Z doesn't put what was deleted earlier into a copy of the text" {
  tab = open_with(late)
  tab.click("Paste a chapter")
  tab.type("Your chapter", "Junk.")
  press_keys(tab, "ctrl+a backspace")
  tab.click("Edit the current text")
  tab.press("ctrl+z")
  expect tab.value("Your chapter") == late
}

test "a copy of the text that was only looked at doesn't linger in the dialog" {
  tab = open_with("Mine.")
  open_a_copy(tab)
  expect tab.is_focused("Your chapter")
  tab.press("escape")
  tab.click("Paste a chapter")
  expect tab.value("Your chapter") == ""
}

test "nor does it linger when a file is opened in its place" {
  tab = open_with("Mine.")
  tab.add_file("one.txt", "text/plain", "From a file.".bytes)
  open_a_copy(tab)
  tab.type(css("input[type=file]"), "one.txt")
  paste_chapter(tab, "Next.")
  expect chapter(tab) == "Next."
}

fn field_after_reload(tab: BrowserTab) -> Text {
  tab.reload()
  tab.click("Paste a chapter")
  tab.value("Your chapter")
}

type Exit = escape | file | drop | other_tab | earlier | reload

test "however the dialog closes, it keeps a copy of the text only if that was changed" {
  set_time_limit(240s)
  tab = open_still()
  tab.add_file("one.txt", "text/plain", "From a file.".bytes)
  for exit in Exit.all {
    for typed in ["", "Typed."] {
      paste_chapter(tab, "Mine.")
      open_a_copy(tab)
      if not typed.is_empty() { tab.type("Your chapter", typed) }
      match exit {
        :escape => tab.press("escape")
        :file => tab.type(css("input[type=file]"), "one.txt")
        :drop => tab.drop_files("Your chapter", ["one.txt"])
        :earlier => tab.click(css(".earlier li:first-child button"))
        :reload => tab.reload()
        :other_tab => {
          tab.store(:local, "chapter", `{"text":"Theirs."}`)
          tab.press("escape")
        }
      }

      tab.click("Paste a chapter")
      expect tab.value("Your chapter") == typed and field_after_reload(tab) == typed
      tab.type("Your chapter", "")
      tab.press("escape")
    }
  }
}

test "what's typed in the dialog is there after a reload, until it's grown or cleared" {
  set_time_limit(120s)
  tab = open_still()
  tab.click("Paste a chapter")
  tab.type("Your chapter", "Half a tho")
  expect field_after_reload(tab) == "Half a tho"
  if each(true, false) { tab.click("Grow it") } else { tab.type("Your chapter", "") }
  expect field_after_reload(tab) == ""
}

test "it's kept even if the chapter comes to say the same" {
  tab = open_still()
  tab.click("Paste a chapter")
  tab.type("Your chapter", "Mine.")
  tab.press("escape")
  bring(tab, :paste, "Mine.")
  expect field_after_reload(tab) == "Mine."
}

test "two tabs share the dialog's text, and a copy that one drops isn't the other's typing" {
  (first, second) = (open_with("Mine."), open_still())
  open_a_copy(first)
  second.click("Paste a chapter")
  second.type("Your chapter", "Typed.")
  expect first.value("Your chapter") == "Typed."
  first.press("escape")
  expect field_after_reload(second) == "Typed."
}

const stale_warning =
  "The chapter has changed since you copied it. Growing this takes out your later changes."

test "the dialog warns that growing an old copy takes out a later rewrite" {
  tab = open_with("It was late. Nobody came.")
  changed = "It was late. Nobody came. We left."
  change_a_copy(tab, " We left.")
  expect not tab.is_visible(stale_warning)
  expect field_after_reload(tab) == changed and not tab.is_visible(stale_warning)
  tab.click("Close")
  rewrite_first(tab, "It was very late.")
  expect field_after_reload(tab) == changed and tab.is_visible(stale_warning)
  tab.click("Grow it")
  expect chapter(tab) == changed and earlier_rows(tab) == ["It was very late. Nobody came. 6 words"]
  expect field_after_reload(tab) == "" and not tab.is_visible(stale_warning)
}

type Change = nothing | rewrite | reverted | paste | same_paste | undo | earlier | other_tab

test "it warns just while the chapter differs from what was copied, however that came about" {
  set_time_limit(240s)
  tab = open_with("New.")
  for change in Change.all {
    paste_chapter(tab, "Mine.")
    change_a_copy(tab, " More.")
    tab.press("escape")
    match change {
      :nothing => {}
      :rewrite | :reverted => rewrite_first(tab, "Mine!")
      :paste => bring(tab, :paste, "Other.")
      :same_paste => bring(tab, :paste, "Mine.")
      :undo => tab.click("Undo")
      :earlier => choose_earlier(tab, "New.")
      :other_tab => tab.store(:local, "chapter", `{"text":"Theirs."}`)
    }

    if change == :reverted { tab.click("Revert") }
    is_changed = change is not (:nothing | :reverted | :same_paste)
    expect (chapter(tab) != "Mine.") == is_changed
    tab.click("Paste a chapter")
    tab.paste("Your chapter", " Still more.")
    expect tab.is_visible(stale_warning) == is_changed

    // Other text that's typed into a cleared field is no copy.
    tab.type("Your chapter", "")
    tab.paste("Your chapter", "New.")
    expect not tab.is_visible(stale_warning)
    tab.click("Grow it")
  }
}

test "a grown copy keeps its chapter's original, and a new paragraph break can be put back" {
  tab = open_with("It was late. Nobody came. We left. We slept.")
  rewrite(tab, "We slept.", "We lay awake.")
  change_a_copy(tab, "")
  tab.type("Your chapter", "It was late.\nNobody came. We left. We lay awake.")
  tab.click("Grow it")
  expect listed_changes(tab)
    == ["It was late. Nobody came.>It was late.¶Nobody came.", "We slept.>We lay awake."]
  expect tab.texts(css(".change h3")) == ["Paragraph 1", "Paragraph 1"]
  tab.click("Put back change 1")
  expect chapter(tab) == "It was late. Nobody came. We left. We lay awake."
}

type Meanwhile = reload | rewrite | paste | carry_over | undone | cleared

test "a copy has the original of the chapter that it came from, whatever happens meanwhile" {
  set_time_limit(240s)
  tab = open_still()
  for meanwhile in Meanwhile.all {
    paste_chapter(tab, "One. Two. {meanwhile.name}.")
    rewrite(tab, "One.", "Un.")
    change_a_copy(tab, " More.")
    tab.press("escape")
    if meanwhile != :reload { rewrite(tab, "Two.", "Deux.") }
    if meanwhile == :paste { bring(tab, :paste, "Other.") }
    if meanwhile is :carry_over | :undone {
      open_changes(tab)
      tab.click("I've carried these over")
    }

    if meanwhile == :undone { tab.click("Undo") }
    typed = field_after_reload(tab)
    if meanwhile == :cleared {
      tab.type("Your chapter", "")
      tab.press("escape")
      tab.click("Paste a chapter")
      tab.paste("Your chapter", typed)
    }

    tab.click("Grow it")
    expect listed_changes(tab).join(" ") == match meanwhile {
      :carry_over => "Deux.>Two. (nothing)>More."
      :cleared => ""
      else => "One.>Un. (nothing)>More."
    }
  }
}

fn copy_with_a_rewrite() -> BrowserTab {
  tab = open_with(late)
  rewrite(tab, "Nobody came.", "Nobody ever came.")
  change_a_copy(tab, "")
  tab
}

const cut_and_paste = "ctrl+a ctrl+x ctrl+v"

test "a copy that's cut or deleted, and comes straight back, keeps its changes" {
  set_time_limit(120s)
  tab = copy_with_a_rewrite()
  press_keys(tab, "{each(cut_and_paste, "ctrl+a backspace ctrl+z")} ctrl+end")
  tab.paste("Your chapter", " Rain fell.")
  tab.click("Grow it")
  expect listed_changes(tab) == ["Nobody came.>Nobody ever came.", "(nothing)>Rain fell."]
}

test "it keeps its warning too" {
  tab = copy_with_a_rewrite()
  tab.paste("Your chapter", " Rain fell.")
  tab.click("Close")
  rewrite(tab, "We left.", "We stayed.")
  tab.click("Paste a chapter")
  expect tab.is_visible(stale_warning)
  press_keys(tab, cut_and_paste)
  expect tab.is_visible(stale_warning)
}

test "another text that takes an emptied copy's place has no changes" {
  tab = copy_with_a_rewrite()
  press_keys(tab, "ctrl+a backspace")
  tab.paste("Your chapter", "We came back.")
  tab.click("Grow it")
  expect chapter(tab) == "We came back." and listed_changes(tab) == []
}

test "a copy that's cut, and pasted back after a reload, leaves its changes with the earlier chapter" {
  tab = copy_with_a_rewrite()
  (copied, one) = (tab.value("Your chapter"), [Text("Nobody came.>Nobody ever came.")])
  press_keys(tab, "ctrl+a ctrl+x")
  expect field_after_reload(tab) == ""
  for text in [copied, " Rain fell."] { tab.paste("Your chapter", text) }
  tab.click("Grow it")
  expect chapter(tab) == "{copied} Rain fell." and listed_changes(tab) == []
  expect earlier_rows(tab) == ["It was late. Nobody ever came. We left. 8 words"]
  choose_earlier(tab, copied)
  expect listed_changes(tab) == one
}

type Detour = empty | give_back | near_miss | reopen | other_tab

// The field holds a copy of an older chapter, so the warning shows just while it's still that copy.
test "an emptied copy is itself again just when its very text comes next, in the same dialog" {
  set_time_limit(240s)
  tab = open_with("Mine.")
  tab.click("Paste a chapter")
  for round in 0..Detour.all.size * Detour.all.size {
    (first, second) = (Detour.all[round / Detour.all.size], Detour.all[round % Detour.all.size])
    var text = "Copy {round}.", is_empty = false, is_copy = true
    tab.store(:local, "draft", `{"copied":"Old.","changed_from":"Older.","text":"` + text + `"}`)
    for detour in [Detour.empty, first, :empty, second, :give_back] {
      match detour {
        :empty => press_keys(tab, "ctrl+a backspace")
        :give_back => if is_empty { tab.paste("Your chapter", text) }
        :near_miss => {
          text += " "
          tab.paste("Your chapter", text)
        }
        :reopen => {
          tab.press("escape")
          tab.click("Paste a chapter")
        }
        :other_tab => {
          tab.store(:local, "draft", `{"text":"Theirs."}`)
          tab.store(:local, "draft", `{"text":""}`)
        }
      }

      is_empty = detour is :empty | :reopen | :other_tab
      is_copy = is_copy and detour is :empty | :give_back
      expect tab.value("Your chapter") == (if is_empty { "" } else { text })
      expect tab.is_visible(stale_warning) == (is_copy and not is_empty)
    }

    expect (tab.stored(:local, "draft") else "").contains("Older.") == is_copy
  }
}
