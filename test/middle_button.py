#!/usr/bin/env python3
"""On Linux, the middle button pastes what was last selected. A page test can't press it."""
import sys

from devtools import open_page

LATE = "It was late. Nobody came. We left."
OPEN_DIALOG = ".app > header .primary"


def paste_chapter(tab, text):
    tab.copy(text, has_picture=False)
    tab.paste()
    tab.expect_chapter(text, "pasting a chapter")


def select_nobody(tab):
    tab.click(tab.point_in("[role=tab]:nth-of-type(3)"))
    tab.click(tab.point_in("#sentence-1"))
    tab.expect("document.activeElement.value", "Nobody came.", "opening the editor")
    tab.click(tab.point_in("#draft", 0.1, 0.25), count=2)
    tab.expect("getSelection().toString().trim()", "Nobody", "selecting a word")


def the_chapter_and_the_earlier_ones_stay(tab):
    for number in range(1, 6):
        paste_chapter(tab, f"Chapter {number}.")
    paste_chapter(tab, LATE)
    select_nobody(tab)
    cave = tab.point_in("#cave", 0.8)
    tab.click(cave, "middle")
    tab.click(cave, "middle", to=tab.point_in("#cave", 0.9))
    tab.click(tab.point_in(".figures"), "middle")
    tab.click(tab.point_in(OPEN_DIALOG))
    tab.expect_chapter(LATE, "the middle button")
    rows = [f"Chapter {number}." for number in [5, 4, 3, 2, 1]]
    tab.expect('[...document.querySelectorAll(".opening")].map(it => it.textContent)', rows, "the list")


def it_still_pastes_in_a_field(tab):
    tab.click(tab.point_in("#chapter"), "middle")
    tab.expect("chapter.value", "Nobody" if sys.platform == "linux" else "", "pasting in the dialog")
    tab.press("Escape", 27)
    tab.expect('document.querySelector("dialog") == null', True, "closing the dialog")


def a_paste_straight_afterward_is_taken(tab):
    tab.copy("We came back.", has_picture=False)
    tab.click(tab.point_in("#cave", 0.8), "middle")
    tab.press("v", ord("V"), ctrl=True)
    tab.expect_chapter("We came back.", "Ctrl+V")


def so_is_one_from_the_menu_later(tab):
    tab.click(tab.point_in("#cave", 0.8), "middle")
    tab.run("""new Promise(done => setTimeout(done, 200)).then(() => {
        const clipboardData = new DataTransfer();
        clipboardData.setData("text/plain", "From the menu.");
        cave.dispatchEvent(new ClipboardEvent("paste", { clipboardData, bubbles: true, cancelable: true }));
    })""")
    tab.expect_chapter("From the menu.", "a paste with no key")


# The middle of every element in view, and its right edge, where a scroll bar would be.
POINTS_OUTSIDE_FIELDS = """[...document.querySelectorAll("body *")]
    .map(it => it.getBoundingClientRect())
    .flatMap(box => [box.x + box.width / 2, box.right - 3].map(x => [x, box.y + box.height / 2]))
    .filter(point => document.elementFromPoint(...point)?.matches(":not(textarea, [type=text])"))"""

ALL_TEXT = 'JSON.stringify([localStorage.chapter, localStorage.draft, document.querySelector("[type=text]")?.value])'


def nowhere_outside_a_field_brings_text_in(tab):
    """Some places leave the focus in a field, and a disabled button sends no mouse events."""
    paste_chapter(tab, LATE)
    select_nobody(tab)
    tab.click(tab.point_in("[role=tab]:nth-of-type(4)"))
    tab.run("document.querySelector('[type=text]').scrollIntoView()")
    before = tab.run(ALL_TEXT)
    for focus in ["#cave", "#draft", "[type=text]", "#chapter"]:
        prepare = f"document.querySelector('{focus}').focus()"
        if focus == "#chapter":
            prepare = f"document.querySelector('dialog') ?? document.querySelector('{OPEN_DIALOG}').click()"
        tab.run(prepare)
        for point in sorted({(int(x), int(y)) for x, y in tab.run(POINTS_OUTSIDE_FIELDS)}):
            tab.run(prepare + "; document.activeElement.matches('dialog *') && chapter.focus()")
            tab.click(point, "middle")
            tab.expect(ALL_TEXT, before, f"a click at {point} with the focus on {focus}")

    it_still_pastes_in_a_field(tab)


def nor_does_a_drag_or_a_second_button(tab):
    paste_chapter(tab, LATE)
    select_nobody(tab)
    cave, field, disabled = tab.point_in("#cave", 0.8), tab.point_in("#draft"), tab.point_in("[aria-label=Redo]")
    for start, end in [(cave, field), (field, disabled), (cave, (-50, -50))]:
        tab.click(start, "middle", to=end)
        tab.expect_chapter(LATE, f"a drag from {start} to {end}")

    for point in [cave, disabled]:
        for kind, button, held in [("mousePressed", "left", 1), ("mousePressed", "middle", 5), ("mouseReleased", "middle", 1), ("mouseReleased", "left", 0)]:
            tab.call("Input.dispatchMouseEvent", type=kind, x=point[0], y=point[1], button=button, buttons=held, clickCount=1)
        tab.expect_chapter(LATE, f"two buttons at {point}")


with open_page() as tab:
    the_chapter_and_the_earlier_ones_stay(tab)
    it_still_pastes_in_a_field(tab)
    a_paste_straight_afterward_is_taken(tab)
    so_is_one_from_the_menu_later(tab)

with open_page() as tab:
    nowhere_outside_a_field_brings_text_in(tab)

with open_page() as tab:
    nor_does_a_drag_or_a_second_button(tab)
