"""Drives Chromium over its DevTools pipe."""
import base64
import contextlib
import json
import os
import shutil
import signal
import subprocess
import sys
import tempfile
import time
from pathlib import Path

MM_PER_INCH = 25.4


def skip(reason):
    with open(os.environ["SKIP_FILE"], "w") as note:
        note.write(reason)
    sys.exit(0)


def find_browser():
    """Returns the command that starts Chromium, which refuses to start its sandbox as root. The pages are our own."""
    browser = shutil.which("chromium") or shutil.which("google-chrome") or skip("it needs Chromium")
    return [browser, "--disable-gpu", *(["--no-sandbox"] if os.geteuid() == 0 else [])]


def read_messages(pipe):
    pieces = []
    while more := pipe.read1():
        *endings, rest = more.split(b"\0")
        for ending in endings:
            message, pieces = json.loads(b"".join([*pieces, ending])), []
            assert "error" not in message, message
            yield message
        pieces.append(rest)
    raise EOFError("Chromium has stopped")


class Tab:
    def __init__(self, process):
        self.process, self.messages, self.session = process, read_messages(process.stdout), {}
        target = self.call("Target.createTarget", url="about:blank")
        self.session = self.call("Target.attachToTarget", **target, flatten=True)

    def send(self, method, **params):
        self.process.stdin.write(json.dumps({"id": 1, "method": method, "params": params, **self.session}).encode() + b"\0")
        self.process.stdin.flush()

    def call(self, method, **params):
        self.send(method, **params)
        return next(message["result"] for message in self.messages if "id" in message)

    def evaluate(self, script):
        """Returns the script's value, after waiting for it if it's a promise."""
        reply = self.call("Runtime.evaluate", expression=script, awaitPromise=True, returnByValue=True)
        assert "exceptionDetails" not in reply, reply
        return reply["result"].get("value")

    def open(self, file):
        self.call("Page.navigate", url=Path(file).resolve().as_uri())
        self.evaluate("document.readyState == 'complete' || new Promise(done => addEventListener('load', () => done()))")

    def print_to_pdf(self, paper, is_landscape, margin):
        """Prints at 100%. The margin is in millimetres."""
        margins = {f"margin{side}": margin / MM_PER_INCH for side in ["Top", "Right", "Bottom", "Left"]}
        printed = self.call("Page.printToPDF", scale=1, landscape=is_landscape, **margins,
                            paperWidth=paper.height / MM_PER_INCH, paperHeight=paper.width / MM_PER_INCH)
        return base64.b64decode(printed["data"])


@contextlib.contextmanager
def new_tab(*flags):
    signal.alarm(900)  # in case Chromium never answers

    # Chromium reads its commands from descriptor 3, answers on 4, and quits when they close.
    command = ["sh", "-c", 'exec "$@" 3<&0 4>&1 </dev/null >/dev/null', "sh", *find_browser(), "--remote-debugging-pipe"]
    with subprocess.Popen([*command, *flags], stdin=subprocess.PIPE, stdout=subprocess.PIPE,
                          stderr=subprocess.DEVNULL) as process:
        yield Tab(process)


def print_from_dialog(file, settings):
    """Prints as a reader does, from a window that has no screen. The dialog remembers `settings` from its
    last use, and as this is a kiosk, it saves the PDF without waiting for a click."""
    profile = Path(tempfile.mkdtemp(dir=".")).resolve()
    remembered = {"version": 2, "recentDestinations": [{"id": "Save as PDF", "origin": "local"}], **settings}
    (profile / "Default").mkdir()
    (profile / "Default/Preferences").write_text(json.dumps({
        "printing": {"print_preview_sticky_settings": {"appState": json.dumps(remembered)}},
        "savefile": {"default_directory": str(profile)},
    }))
    with new_tab("--ozone-platform=headless", "--kiosk-printing", "--no-first-run", "--disable-background-networking",
                 f"--user-data-dir={profile}") as tab:
        tab.open(file)
        tab.send("Runtime.evaluate", expression="print()")
        while not (saved := [pdf for pdf in map(Path.read_bytes, profile.glob("*.pdf")) if b"%%EOF" in pdf[-8:]]):
            time.sleep(0.1)
        return saved[0]
