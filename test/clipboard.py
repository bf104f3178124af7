#!/usr/bin/env python3
"""Pastes into the built page from Chromium's clipboard, where a page test can't put a picture."""
import json

from devtools import open_page


def text_with_a_picture_grows(tab):
    tab.run("cave.focus()")
    tab.copy("From a word processor.", has_picture=True)
    tab.paste()
    tab.expect_chapter("From a word processor.", "pasting onto the cave")


def text_goes_to_the_chapter_or_the_field(tab):
    """Wherever the focus is, and whether or not there's a picture, the text is taken."""
    for has_picture in [False, True]:
        for place in ["body", "#cave", ".app > header .primary", "[role=tab]", "[type=range]"]:
            tab.run(f"document.activeElement.blur(); document.querySelector({json.dumps(place)}).focus()")
            text = f"Pasted on {place}, {has_picture}."
            tab.copy(text, has_picture)
            tab.paste()
            tab.expect_chapter(text, f"pasting on {place}")

        tab.run("document.querySelector('.app > header .primary').click()")
        tab.expect("document.activeElement.id", "chapter", "opening the dialog")
        tab.copy("For the field.", has_picture)
        tab.paste()
        tab.expect("chapter.value", "For the field.", "pasting into the dialog")
        tab.expect_chapter(text, "pasting into the dialog")
        tab.run("document.querySelector('dialog .primary').click()")
        tab.expect('document.querySelector("dialog") == null', True, "closing the dialog")
        tab.expect('document.body.innerText.includes("isn’t plain text")', False, "the complaint")


def a_copied_file_is_opened(tab):
    """A file manager may give the file's name as text, and that mustn't become the chapter."""
    tab.run("""{
        const clipboardData = new DataTransfer();
        clipboardData.setData("text/plain", "one.txt");
        clipboardData.items.add(new File(["From a file."], "one.txt", { type: "text/plain" }));
        cave.focus();
        cave.dispatchEvent(new ClipboardEvent("paste", { clipboardData, bubbles: true, cancelable: true }));
    }""")
    tab.expect_chapter("From a file.", "pasting a file")


def a_long_copy_opens_at_its_caret(tab):
    """A page test can't see how far a field is scrolled."""
    text = "It fell.\n" * 200 + "The end."
    tab.copy(text, has_picture=False)
    tab.paste()
    tab.expect_chapter(text, "pasting a long chapter")
    tab.click(tab.point_in(".app > header .primary"))
    tab.click(tab.point_in("dialog .row > button:nth-last-child(2)"))
    tab.expect("document.activeElement.selectionStart", len(text), "the caret")
    tab.expect("chapter.scrollHeight - chapter.scrollTop - chapter.clientHeight < 30", True, "showing the end")
    tab.press("Escape", 27)
    tab.expect('document.querySelector("dialog") == null', True, "closing the dialog")


def novels_fill_the_storage(tab):
    """Each has 180,000 words, so there's room for the current one and four more."""
    for number in range(1, 8):
        novel = f"Novel {number}.\n" + "It fell. Then, for a long while, nothing at all fell there.\n" * 15000
        tab.copy(novel, has_picture=False)
        tab.paste()
        tab.expect(f'localStorage.chapter.includes("Novel {number}.")', True, "pasting a novel")

    tab.run("window.isStale = true")
    tab.call("Page.reload")
    tab.expect('!window.isStale && document.querySelector("#cave") != null', True, "reloading")
    tab.run("document.querySelector('.app > header .primary').click()")
    rows = [f"Novel {number}. It fell. Then, for a long while, nothing at all… 180,002 words" for number in [6, 5, 4, 3]]
    tab.expect('[...document.querySelectorAll(".earlier li")].map(row => row.textContent)', rows, "the list")
    tab.run("document.querySelector('.earlier li:last-child button').click()")
    oldest = json.dumps(novel.replace("Novel 7", "Novel 3"))
    tab.expect(f"JSON.parse(localStorage.chapter).text == {oldest}", True, "bringing one back")


def a_novels_original_costs_no_novel(tab):
    """The storage is too full for another copy, so the change is only listed until a reload."""
    shelf = tab.run("localStorage.shelf.length")
    tab.run("cave.focus()")
    tab.call("Input.dispatchKeyEvent", type="keyDown", key="Enter")
    tab.expect("document.activeElement.value", "Novel 3.", "opening the editor")
    tab.run("draft.select()")
    tab.call("Input.insertText", text="Book 3.")
    tab.run("document.querySelector('[role=tab]:has(.count)').click()")
    tab.expect('[...document.querySelectorAll(".was, .now")].map(it => it.textContent)', ["Novel 3.", "Book 3."], "the change")
    tab.expect('document.querySelector(".leaf .alert").textContent.includes("no room")', True, "the warning")
    tab.expect('JSON.parse(localStorage.chapter).text.startsWith("Book 3.")', True, "saving the rewrite")
    tab.expect("localStorage.shelf.length", shelf, "the earlier novels")


with open_page() as tab:
    a_copied_file_is_opened(tab)
    text_goes_to_the_chapter_or_the_field(tab)
    text_with_a_picture_grows(tab)
    novels_fill_the_storage(tab)
    a_novels_original_costs_no_novel(tab)

with open_page() as tab:
    a_long_copy_opens_at_its_caret(tab)
