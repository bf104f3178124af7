"""Opens the built page in Chromium, for the scripts beside this."""
import contextlib, functools, http.server, json, os, shutil, signal, subprocess, sys, tempfile
import threading, time


class Tab:
    """Speaks the DevTools protocol over a browser's standard input and output."""

    def __init__(self, browser):
        self.browser, self.last_id, self.unread, self.session = browser, 0, b"", {}
        self.call("Browser.grantPermissions", permissions=["clipboardReadWrite", "clipboardSanitizedWrite"])
        target = self.call("Target.createTarget", url="about:blank")
        self.session = self.call("Target.attachToTarget", flatten=True, **target)
        self.call("Emulation.setFocusEmulationEnabled", enabled=True)

    def call(self, method, **params):
        self.last_id += 1
        request = {"id": self.last_id, "method": method, "params": params, **self.session}
        self.browser.stdin.write(json.dumps(request).encode() + b"\0")
        while True:
            while b"\0" not in self.unread:
                self.unread += self.browser.stdout.read(65536) or sys.exit("Chromium has gone")
            message, self.unread = self.unread.split(b"\0", 1)
            reply = json.loads(message)
            if reply.get("id") == self.last_id:
                return reply.get("result", {})

    def run(self, script):
        reply = self.call("Runtime.evaluate", expression=script, awaitPromise=True, returnByValue=True, userGesture=True)
        return reply.get("result", {}).get("value")

    def expect(self, script, wanted, why):
        deadline = time.monotonic() + 15
        while (found := self.run(script)) != wanted:
            if time.monotonic() > deadline:
                sys.exit(f"{why}: wanted {wanted!r}, found {found!r}")
            time.sleep(0.05)

    def copy(self, text, has_picture):
        """A word processor may put a picture of the text beside it."""
        self.expect("""(async (text, hasPicture) => {
            const kinds = { "text/plain": text, "text/html": `<p>${text}</p>` };
            if (hasPicture) kinds["image/png"] = await new Promise(done => cave.toBlob(done));
            await navigator.clipboard.write([new ClipboardItem(kinds)]);
            return navigator.clipboard.readText();
        })(%s, %s)""" % (json.dumps(text), json.dumps(has_picture)), text, "copying")

    def paste(self):
        self.call("Input.dispatchKeyEvent", type="keyDown", commands=["paste"])

    def press(self, key, code, ctrl=False):
        for kind in ["keyDown", "keyUp"]:
            self.call("Input.dispatchKeyEvent", type=kind, key=key, windowsVirtualKeyCode=code, modifiers=2 * ctrl)

    def point_in(self, selector, across=0.5, down=0.5):
        """Waits for the element, and gives the point that's these shares of the way over it."""
        element = f"document.querySelector({json.dumps(selector)})"
        self.expect(f"{element} != null", True, f"looking for {selector}")
        box = self.run(f"{element}.getBoundingClientRect().toJSON()")
        return box["x"] + across * box["width"], box["y"] + down * box["height"]

    def mouse(self, kind, point, button, count=1):
        self.call("Input.dispatchMouseEvent", type=kind, x=point[0], y=point[1], button=button, clickCount=count)

    def click(self, point, button="left", count=1, to=None):
        """With `to`, the mouse is dragged there before it's let go."""
        self.mouse("mousePressed", point, button, count)
        if to:
            self.mouse("mouseMoved", to, button)
        self.mouse("mouseReleased", to or point, button, count)

    def expect_chapter(self, text, why):
        self.expect('JSON.parse(localStorage.chapter ?? "{}").text', text, why)


def find_chromium():
    """Without it, the script is skipped."""
    for name in [os.environ.get("CHROME_PATH"), os.environ.get("CHROME"), "chromium", "chromium-browser", "google-chrome"]:
        if name and (path := shutil.which(name)):
            return path

    with open(os.environ["SKIP_FILE"], "w") as reason:
        reason.write("Chromium wasn't found")
    sys.exit()


@contextlib.contextmanager
def open_page():
    signal.signal(signal.SIGALRM, lambda *_: sys.exit("this took over two minutes"))
    signal.alarm(120)
    chromium = find_chromium()
    files = functools.partial(http.server.SimpleHTTPRequestHandler, directory=os.environ["SITE"])
    server = http.server.ThreadingHTTPServer(("127.0.0.1", 0), files)
    threading.Thread(target=server.serve_forever, daemon=True).start()
    with tempfile.TemporaryDirectory(ignore_cleanup_errors=True) as profile:
        flags = ["--headless", "--remote-debugging-pipe", "--disable-background-networking",
                 "--force-prefers-reduced-motion", "--window-size=1280,800", f"--user-data-dir={profile}"]
        if os.geteuid() == 0:
            flags.append("--no-sandbox")  # Chromium won't start as root with one.
        command = ["sh", "-c", 'exec "$@" 3<&0 4>&1 >/dev/null 2>&1', "sh", chromium, *flags]
        with subprocess.Popen(command, stdin=subprocess.PIPE, stdout=subprocess.PIPE, bufsize=0) as browser:
            try:
                tab = Tab(browser)
                tab.call("Page.navigate", url=f"http://127.0.0.1:{server.server_port}/")
                tab.expect('document.querySelector("#cave") != null', True, "opening the page")
                yield tab
            finally:
                browser.terminate()
