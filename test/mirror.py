#!/usr/bin/env python3
"""Presses keys and Cancel while "Checking the cabin…" covers the built site.

A page test can't, since its checks end at once. The image of cabin 14 takes seconds to check.
"""
import contextlib, functools, http.server, json, os, shutil, subprocess, tempfile, threading, time

ORIGINAL = "Cabin 14 of 15 · Par 7"
IMAGE = "Par 8 · Mirrored"

# Notes whether a dialog ever shows while it's meant to be unseen.
WATCH_FOR_FLASH = """setInterval(() => {
  const dialog = document.querySelector("dialog.opening.unseen")
  if (dialog && getComputedStyle(dialog).opacity > 0) window.hasFlashed = true
}, 5)"""


class QuietHandler(http.server.SimpleHTTPRequestHandler):
    def log_message(self, *_):
        pass


class Tab:
    """A tab in Chromium, which takes DevTools commands on descriptor 3 and answers on 4."""

    def __init__(self, chromium, address):
        self.chromium, self.unread, self.calls, self.session = chromium, b"", 0, {}
        target = self.call("Target.createTarget", url=address)
        self.session = self.call("Target.attachToTarget", flatten=True, **target)

    def call(self, method, **params):
        self.calls += 1
        command = dict(id=self.calls, method=method, params=params, **self.session)
        self.chromium.stdin.write(json.dumps(command).encode() + b"\0")
        while True:
            while b"\0" not in self.unread:
                more = self.chromium.stdout.read(65536)
                assert more, "Chromium has ended"
                self.unread += more
            message, self.unread = self.unread.split(b"\0", 1)
            answer = json.loads(message)
            if answer.get("id") == self.calls:
                return answer["result"]

    def evaluate(self, script):
        return self.call("Runtime.evaluate", expression=script)["result"].get("value")

    def text(self, selector):
        return self.evaluate(f"document.querySelector('{selector}')?.textContent")

    def click(self, selector):
        self.evaluate(f"document.querySelector('{selector}').click()")

    def wait_until(self, condition):
        deadline = time.monotonic() + 120
        while not self.evaluate(condition):
            assert time.monotonic() < deadline, f"waited too long for {condition}"
            time.sleep(0.02)

    def wait_for(self, selector, is_there=True):
        self.wait_until(f"document.querySelector('{selector}') {'!=' if is_there else '=='} null")

    def press(self, key, **options):
        code = 27 if key == "Escape" else ord(key.upper())
        for kind in ["keyDown", "keyUp"]:
            self.call("Input.dispatchKeyEvent", type=kind, key=key, windowsVirtualKeyCode=code, **options)


def choose(tab, tile):
    tab.press("c")
    tab.wait_for(".cabins")
    tab.click(tile)
    tab.wait_for(".cabins", is_there=False)


@contextlib.contextmanager
def during_check(tab, line, bursts_left, tile=None):
    """Runs a burst, and then chooses the tile or presses F. Once the check has ended, the page has
    to show this line and these bursts."""
    tab.press("r")
    tab.press("1")
    if tile:
        choose(tab, tile)
    else:
        tab.press("f")
    tab.wait_until("getComputedStyle(document.querySelector('dialog.opening[open]')).opacity == 1")
    yield
    time.sleep(0.5)
    tab.wait_for("dialog.opening", is_there=False)
    shown = (tab.text(".briefing small"), tab.text(".bursts b"))
    assert shown == (line, bursts_left), f"the page shows {shown}"


def play(tab):
    tab.wait_for(".board")
    choose(tab, ".cabins li:nth-child(14) button")
    with during_check(tab, ORIGINAL, "8"):
        tab.click("dialog.opening button")
    with during_check(tab, ORIGINAL, "8"):
        tab.press("f", autoRepeat=True)
        tab.press("r")
        tab.press("Escape")
    with during_check(tab, ORIGINAL, "9"):
        tab.press("f")
    with during_check(tab, IMAGE, "10"):
        tab.press("f")
        tab.press("f")

    # The image is saved, and then checked as any of My cabins is.
    tab.click(".offers button:last-child")
    choose(tab, ".cabins li:first-child button")
    tab.evaluate(WATCH_FOR_FLASH)
    with during_check(tab, "Cabin 1 of 15 · Par 2", "3", tile=".mine li > button"):
        tab.press("f")
        tab.press("1")
        tab.click("dialog.opening button")
    with during_check(tab, "Par 8", "10", tile=".mine li > button"):
        tab.press("f")
        tab.press("1")
    assert not tab.evaluate("window.hasFlashed"), "the dialog showed before its time"


def main():
    handler = functools.partial(QuietHandler, directory=os.environ["SITE"])
    server = http.server.ThreadingHTTPServer(("127.0.0.1", 0), handler)
    threading.Thread(target=server.serve_forever, daemon=True).start()
    program = os.environ.get("CHROME_PATH") or shutil.which("chromium") or "google-chrome"
    with tempfile.TemporaryDirectory(ignore_cleanup_errors=True) as profile:
        flags = ["--headless", "--remote-debugging-pipe", f"--user-data-dir={profile}"]
        if os.geteuid() == 0:
            flags.append("--no-sandbox")  # Chromium won't start as root without this.
        command = ["sh", "-c", 'exec "$@" 3<&0 4>&1 >/dev/null 2>&1', "sh", program, *flags]
        with subprocess.Popen(command, stdin=subprocess.PIPE, stdout=subprocess.PIPE, bufsize=0) as chromium:
            try:
                play(Tab(chromium, f"http://127.0.0.1:{server.server_port}/"))
            finally:
                chromium.terminate()


main()
