"""Drives the built page in real Chromium windows, for the scripts beside this file.

A page test can't do two things at the same instant, and has no scrollbars that take up room.
"""
import fcntl
import functools
import http.server
import json
import os
import shutil
import subprocess
import tempfile
import threading
import time


class Site(http.server.SimpleHTTPRequestHandler):
    """Serves the page. A request for /stall gets no answer until `released` is set."""

    stalled = threading.Event()
    released = threading.Event()

    def do_GET(self):
        if self.path != "/stall":
            return super().do_GET()
        self.stalled.set()
        self.released.wait(60)
        self.send_response(204)
        self.end_headers()

    def log_message(self, *_):
        pass


class Chromium:
    def __enter__(self):
        site = functools.partial(Site, directory=os.environ["SITE"])
        self.server = http.server.ThreadingHTTPServer(("127.0.0.1", 0), site)
        threading.Thread(target=self.server.serve_forever, daemon=True).start()
        self.address = f"http://127.0.0.1:{self.server.server_port}/"
        self.folder = tempfile.mkdtemp()
        (reads, self.commands), (self.replies, writes) = os.pipe(), os.pipe()

        # Chromium takes its commands on descriptor 3, and answers on 4.
        def connect():
            spare = [fcntl.fcntl(end, fcntl.F_DUPFD_CLOEXEC, 10) for end in (reads, writes)]
            os.dup2(spare[0], 3)
            os.dup2(spare[1], 4)

        program = os.environ.get("CHROME") or os.environ.get("CHROME_PATH") or "chromium"
        flags = ["--headless", "--remote-debugging-pipe", f"--user-data-dir={self.folder}"]
        if os.geteuid() == 0:
            flags.append("--no-sandbox")
        self.process = subprocess.Popen(
            [program, *flags], preexec_fn=connect, close_fds=False, stderr=subprocess.DEVNULL
        )
        os.close(reads)
        os.close(writes)
        self.sent, self.unread, self.answers, self.context = 0, b"", {}, None
        return self

    def __exit__(self, *_):
        Site.released.set()
        self.send("Browser.close")
        self.process.wait(60)
        self.server.shutdown()
        shutil.rmtree(self.folder, ignore_errors=True)

    def send(self, method, session=None, **params):
        self.sent += 1
        message = {"id": self.sent, "method": method, "params": params}
        if session:
            message["sessionId"] = session
        os.write(self.commands, json.dumps(message).encode() + b"\0")
        return self.sent

    def answer(self, number):
        while number not in self.answers:
            more = os.read(self.replies, 1 << 20)
            assert more, "Chromium has gone"
            *messages, self.unread = (self.unread + more).split(b"\0")
            self.answers.update((reply.get("id"), reply) for reply in map(json.loads, messages))
        reply = self.answers.pop(number)
        assert "error" not in reply and "exceptionDetails" not in reply["result"], reply
        return reply["result"]

    def call(self, method, session=None, **params):
        return self.answer(self.send(method, session, **params))

    def first_window(self, width=1280, height=800):
        """Closes every window, and opens one that has nothing saved."""
        if self.context:
            self.call("Target.disposeBrowserContext", browserContextId=self.context)
        self.context = self.call("Target.createBrowserContext")["browserContextId"]
        return Window(self, width, height)


HELPERS = """{
  const named = (kind, name) => [...document.querySelectorAll(kind)].find(
    it => (it.ariaLabel ?? (it.labels?.[0] ?? it).textContent).trim().startsWith(name))
  window.control = name => named('button, input, select', name)
  window.click = name => control(name).click()
  window.enter = (name, text) => {
    control(name).value = text
    for (const kind of ['input', 'change']) {
      control(name).dispatchEvent(new Event(kind, { bubbles: true }))
    }
  }
}"""


LEFT = {"key": "ArrowLeft", "code": "ArrowLeft", "windowsVirtualKeyCode": 37}
RIGHT = {"key": "ArrowRight", "code": "ArrowRight", "windowsVirtualKeyCode": 39}
CTRL_Z = {"key": "z", "code": "KeyZ", "windowsVirtualKeyCode": 90, "modifiers": 2}


class Window:
    def __init__(self, chromium, width=1280, height=800):
        self.chromium = chromium
        self.target = chromium.call(
            "Target.createTarget", url="about:blank", newWindow=True,
            browserContextId=chromium.context,
        )["targetId"]
        attached = chromium.call("Target.attachToTarget", targetId=self.target, flatten=True)
        self.session = attached["sessionId"]
        self.call("Page.enable")
        self.call("Page.addScriptToEvaluateOnNewDocument", source=HELPERS)
        self.resize(width, height)
        self.reload()

    def call(self, method, **params):
        return self.chromium.call(method, self.session, **params)

    def send(self, method, **params):
        """Doesn't wait for the page to answer."""
        return self.chromium.send(method, self.session, **params)

    def repeat_key(self, key):
        """Sends one repeat of a key that's held. A keyboard doesn't wait for the page."""
        self.send("Input.dispatchKeyEvent", type="rawKeyDown", autoRepeat=True, **key)

    def release_key(self, key):
        self.call("Input.dispatchKeyEvent", type="keyUp", **key)

    def mouse(self, kind, x, y, button="left"):
        """Sends a mouse event, and lets the page draw what it did."""
        self.call("Input.dispatchMouseEvent", type=kind, x=x, y=y, button=button, clickCount=1)
        self.run("")

    def press(self, name):
        """Clicks a control by mouse. Unlike a script's click, that lets the page use the clipboard."""
        self.run(f"control({name!r}).scrollIntoView({{ block: 'center' }})")
        box = self.read(f"control({name!r}).getBoundingClientRect().toJSON()")
        for kind in ["mousePressed", "mouseReleased"]:
            self.mouse(kind, box["x"] + box["width"] / 2, box["y"] + box["height"] / 2)

    def touch(self, kind, *points, waits=True):
        """Sends a touch event, with a point for each finger that's down."""
        send = self.call if waits else self.send
        send("Input.dispatchTouchEvent", type=kind, touchPoints=[{"x": x, "y": y} for x, y in points])

    def resize(self, width, height):
        self.call(
            "Emulation.setDeviceMetricsOverride",
            width=width, height=height, deviceScaleFactor=1, mobile=False,
        )

    def reload(self):
        self.read("window.is_old = true")
        self.call("Page.navigate", url=self.chromium.address)
        self.wait_until("!window.is_old && !!document.querySelector('#stage')")

    def close(self):
        self.chromium.call("Target.closeTarget", targetId=self.target)

    def read(self, script):
        reply = self.call("Runtime.evaluate", expression=script, returnByValue=True, awaitPromise=True)
        return reply["result"].get("value")

    def run(self, *scripts):
        """Runs each script, and lets the page draw what it did."""
        for script in scripts:
            self.read(script + "; new Promise(it => requestAnimationFrame(() => setTimeout(it)))")

    def wait_until(self, script, seconds=30):
        deadline = time.monotonic() + seconds
        while not self.read(script):
            assert time.monotonic() < deadline, f"it never came true that {script}"
            time.sleep(0.02)

    def run_unaware(self, script, meanwhile):
        """Runs the script before this window can hear of what `meanwhile` does in another."""
        Site.stalled.clear()
        Site.released.clear()
        stall = "{ const it = new XMLHttpRequest; it.open('GET', '/stall', false); it.send() }"
        running = self.send("Runtime.evaluate", expression=stall + script)
        assert Site.stalled.wait(30)
        meanwhile()
        Site.released.set()
        self.chromium.answer(running)

    def value(self, name):
        return self.read(f"control({name!r}).value")

    def stars(self, act):
        return self.read(f"control({act!r}).querySelector('.stars').ariaLabel")

    def set_up_win(self):
        self.run("click('Own Act')")
        for cushion, across, up in [(0, "-9.8", "2.4"), (1, "-6.7", "1.7")]:
            self.run(
                f"enter('Cushion', {cushion})",
                f"enter('Meters right', {across!r}); enter('Meters up', {up!r}); click('Place')",
            )
        self.run("""enter("Ada's release", 67); enter("Bruno's release", 345)""")

    def win(self):
        self.set_up_win()
        self.run("click('Start the act')", "click('Skip')", "click('Back to the plan')")
