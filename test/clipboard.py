#!/usr/bin/env python3
"""Pastes into the built page from Chromium's clipboard, where a page test can't put a picture."""
import contextlib, functools, http.server, json, os, shutil, signal, subprocess, sys, tempfile
import threading, time


class Tab:
    """Speaks the DevTools protocol over a browser's standard input and output."""

    def __init__(self, browser):
        self.browser, self.last_id, self.unread, self.session = browser, 0, b"", {}
        self.call("Browser.grantPermissions", permissions=["clipboardReadWrite", "clipboardSanitizedWrite"])
        target = self.call("Target.createTarget", url="about:blank")
        self.session = self.call("Target.attachToTarget", flatten=True, **target)
        self.call("Emulation.setFocusEmulationEnabled", enabled=True)

    def call(self, method, **params):
        self.last_id += 1
        request = {"id": self.last_id, "method": method, "params": params, **self.session}
        self.browser.stdin.write(json.dumps(request).encode() + b"\0")
        while True:
            while b"\0" not in self.unread:
                self.unread += self.browser.stdout.read(65536) or sys.exit("Chromium has gone")
            message, self.unread = self.unread.split(b"\0", 1)
            reply = json.loads(message)
            if reply.get("id") == self.last_id:
                return reply.get("result", {})

    def run(self, script):
        reply = self.call("Runtime.evaluate", expression=script, awaitPromise=True, returnByValue=True, userGesture=True)
        return reply.get("result", {}).get("value")

    def expect(self, script, wanted, why):
        deadline = time.monotonic() + 15
        while (found := self.run(script)) != wanted:
            if time.monotonic() > deadline:
                sys.exit(f"{why}: wanted {wanted!r}, found {found!r}")
            time.sleep(0.05)

    def copy(self, text, has_picture):
        """A word processor may put a picture of the text beside it."""
        self.expect("""(async (text, hasPicture) => {
            const kinds = { "text/plain": text, "text/html": `<p>${text}</p>` };
            if (hasPicture) kinds["image/png"] = await new Promise(done => cave.toBlob(done));
            await navigator.clipboard.write([new ClipboardItem(kinds)]);
            return navigator.clipboard.readText();
        })(%s, %s)""" % (json.dumps(text), json.dumps(has_picture)), text, "copying")

    def paste(self):
        self.call("Input.dispatchKeyEvent", type="keyDown", commands=["paste"])

    def expect_chapter(self, text, why):
        self.expect('JSON.parse(localStorage.chapter ?? "{}").text', text, why)


@contextlib.contextmanager
def open_page(chromium):
    files = functools.partial(http.server.SimpleHTTPRequestHandler, directory=os.environ["SITE"])
    server = http.server.ThreadingHTTPServer(("127.0.0.1", 0), files)
    threading.Thread(target=server.serve_forever, daemon=True).start()
    with tempfile.TemporaryDirectory(ignore_cleanup_errors=True) as profile:
        flags = ["--headless", "--remote-debugging-pipe", "--disable-background-networking",
                 "--force-prefers-reduced-motion", "--window-size=1280,800", f"--user-data-dir={profile}"]
        if os.geteuid() == 0:
            flags.append("--no-sandbox")  # Chromium won't start as root with one.
        command = ["sh", "-c", 'exec "$@" 3<&0 4>&1 >/dev/null 2>&1', "sh", chromium, *flags]
        with subprocess.Popen(command, stdin=subprocess.PIPE, stdout=subprocess.PIPE, bufsize=0) as browser:
            try:
                tab = Tab(browser)
                tab.call("Page.navigate", url=f"http://127.0.0.1:{server.server_port}/")
                tab.expect('document.querySelector("#cave") != null', True, "opening the page")
                yield tab
            finally:
                browser.terminate()


def text_with_a_picture_grows(tab):
    tab.run("cave.focus()")
    tab.copy("From a word processor.", has_picture=True)
    tab.paste()
    tab.expect_chapter("From a word processor.", "pasting onto the cave")


def text_goes_to_the_chapter_or_the_field(tab):
    """Wherever the focus is, and whether or not there's a picture, the text is taken."""
    for has_picture in [False, True]:
        for place in ["body", "#cave", ".app > header .primary", "[role=tab]", "[type=range]"]:
            tab.run(f"document.activeElement.blur(); document.querySelector({json.dumps(place)}).focus()")
            text = f"Pasted on {place}, {has_picture}."
            tab.copy(text, has_picture)
            tab.paste()
            tab.expect_chapter(text, f"pasting on {place}")

        tab.run("document.querySelector('.app > header .primary').click()")
        tab.expect("document.activeElement.id", "chapter", "opening the dialog")
        tab.copy("For the field.", has_picture)
        tab.paste()
        tab.expect("chapter.value", "For the field.", "pasting into the dialog")
        tab.expect_chapter(text, "pasting into the dialog")
        tab.run("document.querySelector('dialog .primary').click()")
        tab.expect('document.querySelector("dialog") == null', True, "closing the dialog")
        tab.expect('document.body.innerText.includes("isn’t plain text")', False, "the complaint")


def a_copied_file_is_opened(tab):
    """A file manager may give the file's name as text, and that mustn't become the chapter."""
    tab.run("""{
        const clipboardData = new DataTransfer();
        clipboardData.setData("text/plain", "one.txt");
        clipboardData.items.add(new File(["From a file."], "one.txt", { type: "text/plain" }));
        cave.focus();
        cave.dispatchEvent(new ClipboardEvent("paste", { clipboardData, bubbles: true, cancelable: true }));
    }""")
    tab.expect_chapter("From a file.", "pasting a file")


def novels_fill_the_storage(tab):
    """Each has 180,000 words, so there's room for the current one and four more."""
    for number in range(1, 8):
        novel = f"Novel {number}.\n" + "It fell. Then, for a long while, nothing at all fell there.\n" * 15000
        tab.copy(novel, has_picture=False)
        tab.paste()
        tab.expect(f'localStorage.chapter.includes("Novel {number}.")', True, "pasting a novel")

    tab.run("window.isStale = true")
    tab.call("Page.reload")
    tab.expect('!window.isStale && document.querySelector("#cave") != null', True, "reloading")
    tab.run("document.querySelector('.app > header .primary').click()")
    rows = [f"Novel {number}. It fell. Then, for a long while, nothing at all… 180,002 words" for number in [6, 5, 4, 3]]
    tab.expect('[...document.querySelectorAll(".earlier li")].map(row => row.textContent)', rows, "the list")
    tab.run("document.querySelector('.earlier li:last-child button').click()")
    oldest = json.dumps(novel.replace("Novel 7", "Novel 3"))
    tab.expect(f"JSON.parse(localStorage.chapter).text == {oldest}", True, "bringing one back")


def a_novels_original_costs_no_novel(tab):
    """The storage is too full for another copy, so the change is only listed until a reload."""
    shelf = tab.run("localStorage.shelf.length")
    tab.run("cave.focus()")
    tab.call("Input.dispatchKeyEvent", type="keyDown", key="Enter")
    tab.expect("document.activeElement.value", "Novel 3.", "opening the editor")
    tab.run("draft.select()")
    tab.call("Input.insertText", text="Book 3.")
    tab.run("document.querySelector('[role=tab]:has(.count)').click()")
    tab.expect('[...document.querySelectorAll(".was, .now")].map(it => it.textContent)', ["Novel 3.", "Book 3."], "the change")
    tab.expect('document.querySelector(".leaf .alert").textContent.includes("no room")', True, "the warning")
    tab.expect('JSON.parse(localStorage.chapter).text.startsWith("Book 3.")', True, "saving the rewrite")
    tab.expect("localStorage.shelf.length", shelf, "the earlier novels")


signal.signal(signal.SIGALRM, lambda *_: sys.exit("this took over two minutes"))
signal.alarm(120)
names = [os.environ.get("CHROME_PATH"), os.environ.get("CHROME"), "chromium", "chromium-browser", "google-chrome"]
chromium = next((path for name in names if name and (path := shutil.which(name))), None)
if chromium is None:
    with open(os.environ["SKIP_FILE"], "w") as reason:
        reason.write("Chromium wasn't found")
    sys.exit()

with open_page(chromium) as tab:
    a_copied_file_is_opened(tab)
    text_goes_to_the_chapter_or_the_field(tab)
    text_with_a_picture_grows(tab)
    novels_fill_the_storage(tab)
    a_novels_original_costs_no_novel(tab)
