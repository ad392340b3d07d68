"""Drives the built page in a real Chromium, for what a page test's simulated browser can't do."""
import contextlib
import fcntl
import functools
import http.server
import json
import os
import shutil
import signal
import subprocess
import sys
import tempfile
import threading
import time

# Notes the time of each picture, and each change in what the page says of the kappa.
WATCHER = """
window.seen = { pictures: [], scenes: [] };
const put = CanvasRenderingContext2D.prototype.putImageData;
CanvasRenderingContext2D.prototype.putImageData = function (...parts) {
  seen.pictures.push(performance.now());
  put.apply(this, parts);
};
new MutationObserver(changes => {
  const scene = changes[0].target.closest("canvas")?.ariaLabel;
  if (scene) seen.scenes.push([performance.now(), scene]);
}).observe(document, { subtree: true, attributeFilter: ["aria-label"] });
"""

KEYS = {"space": (" ", "Space", 32), "down": ("ArrowDown", "ArrowDown", 40),
        "p": ("p", "KeyP", 80), "m": ("m", "KeyM", 77)}
MOUSE_BUTTONS = {"left": 1, "right": 2, "middle": 4}
PICTURE = {"x": 100, "y": 100}
CAPTION = {"x": 5, "y": 495}


def find_chromium():
    for name in [os.environ.get("CHROME_PATH", ""), "chromium", "chromium-browser", "google-chrome"]:
        if shutil.which(name):
            return shutil.which(name)
    with open(os.environ["SKIP_FILE"], "w") as reason:
        reason.write("Chromium isn't installed")
    sys.exit(0)


class QuietFiles(http.server.SimpleHTTPRequestHandler):
    def log_message(self, *_):
        pass


class Browser:
    """One tab, in a new profile. Times are in milliseconds since the latest `start_clock`."""

    def __enter__(self):
        files = functools.partial(QuietFiles, directory=os.environ["SITE"])
        self.server = http.server.ThreadingHTTPServer(("127.0.0.1", 0), files)
        threading.Thread(target=self.server.serve_forever, daemon=True).start()
        self.profile = tempfile.mkdtemp()
        self.launch()
        return self

    def __exit__(self, *_):
        self.kill()
        self.server.shutdown()
        shutil.rmtree(self.profile, ignore_errors=True)

    def launch(self):
        (its_input, self.requests), (replies, its_output) = os.pipe(), os.pipe()

        # Chromium reads requests from descriptor 3, and writes replies to 4.
        def connect():
            ends = [fcntl.fcntl(end, fcntl.F_DUPFD, 10) for end in (its_input, its_output)]
            os.dup2(ends[0], 3)
            os.dup2(ends[1], 4)

        self.process = subprocess.Popen(
            [find_chromium(), "--headless", "--no-sandbox", "--remote-debugging-pipe",
             "--mute-audio", f"--user-data-dir={self.profile}"],
            preexec_fn=connect, close_fds=False, start_new_session=True,
            stdout=subprocess.DEVNULL, stderr=subprocess.DEVNULL)
        os.close(its_input)
        os.close(its_output)
        self.replies, self.unread, self.latest_id = replies, b"", 0
        self.new_tab()

    def kill(self):
        os.killpg(self.process.pid, signal.SIGKILL)
        self.process.wait()
        os.close(self.requests)
        os.close(self.replies)

    def crash(self, after):
        time.sleep(after)
        self.kill()
        self.launch()
        self.open()

    def send(self, method, **params):
        self.latest_id += 1
        request = {"id": self.latest_id, "method": method, "params": params}
        if not method.startswith("Target."):
            request["sessionId"] = self.session
        os.write(self.requests, json.dumps(request).encode() + b"\0")

    def call(self, method, **params):
        self.send(method, **params)
        while True:
            while b"\0" not in self.unread:
                self.unread += os.read(self.replies, 1 << 16) or sys.exit("Chromium has gone")
            text, self.unread = self.unread.split(b"\0", 1)
            reply = json.loads(text)
            assert "error" not in reply, reply
            if reply.get("id") == self.latest_id:
                return reply["result"]

    def evaluate(self, code):
        result = self.call("Runtime.evaluate", expression=code, returnByValue=True)
        assert "exceptionDetails" not in result, result
        return result["result"].get("value")

    def wait_until(self, code):
        deadline = time.time() + 30
        while not self.evaluate(code):
            assert time.time() < deadline, f"never true: {code}"
            time.sleep(0.02)

    def new_tab(self):
        self.tab = self.call("Target.createTarget", url="about:blank")["targetId"]
        self.session = self.call("Target.attachToTarget", targetId=self.tab, flatten=True)["sessionId"]
        self.call("Page.enable")
        self.call("Page.addScriptToEvaluateOnNewDocument", source=WATCHER)
        self.call("Emulation.setDeviceMetricsOverride",
                  width=400, height=500, deviceScaleFactor=1, mobile=False)

    def open(self):
        self.evaluate("window.seen = undefined")
        self.call("Page.navigate", url=f"http://127.0.0.1:{self.server.server_port}/")
        self.wait_until("window.seen?.pictures.length > 5")
        self.buttons = 0

    def start_clock(self):
        self.zero = time.time()
        self.page_zero = self.zero * 1000 - self.evaluate("performance.timeOrigin")

    def sleep_until(self, at):
        time.sleep(max(self.zero + at / 1000 - time.time(), 0))

    def change(self, control, is_down, at, point=PICTURE):
        """Sends a press or a release that's stamped with exactly this time, even to a busy page."""
        self.sleep_until(at)
        timestamp = self.zero + at / 1000
        if control in KEYS:
            key, code, number = KEYS[control]
            self.send("Input.dispatchKeyEvent", type="keyDown" if is_down else "keyUp",
                      key=key, code=code, windowsVirtualKeyCode=number, timestamp=timestamp)
        elif control == "finger":
            self.send("Input.dispatchTouchEvent", type="touchStart" if is_down else "touchEnd",
                      touchPoints=[point] if is_down else [], timestamp=timestamp)
        else:
            self.buttons ^= MOUSE_BUTTONS[control]
            self.send("Input.dispatchMouseEvent", type="mousePressed" if is_down else "mouseReleased",
                      button=control, buttons=self.buttons, clickCount=1, timestamp=timestamp, **point)

    def press(self, control, down, up):
        self.change(control, True, down)
        self.change(control, False, up)

    def click(self, name):
        point = self.evaluate(f"""{{
          const button = [...document.querySelectorAll("button")]
            .find(it => (it.ariaLabel ?? it.textContent).trim() == {json.dumps(name)});
          const box = button.getBoundingClientRect();
          ({{ x: box.x + box.width / 2, y: box.y + box.height / 2 }});
        }}""")
        self.start_clock()
        self.change("left", True, 0, point)
        self.change("left", False, 20, point)
        self.sleep_until(200)

    def begin(self):
        """Begins a night or a try, at the time 0."""
        self.start_clock()
        self.press("space", 0, 10)

    def be_busy(self, start, length):
        self.evaluate(f"""setTimeout(() => {{
          seen.was_late = performance.now() > {self.page_zero + start + 100};
          while (performance.now() < {self.page_zero + start + length});
        }}, {self.page_zero + start} - performance.now())""")

    def scene(self):
        return self.evaluate("document.querySelector('canvas').ariaLabel")

    def caption(self):
        return self.evaluate("document.querySelector('[role=status]').textContent")

    def toss(self, released_at, stalls=0):
        """Says what came of a press, from a full dish. Only a high toss stays up for two seconds."""
        self.sleep_until(released_at + 2400)
        self.expect_stalls(stalls)
        scenes = [scene for at, scene in self.evaluate("seen.scenes")
                  if 0 <= at - self.page_zero <= released_at + 2400]
        scene = scenes[-1] if scenes else self.scene()
        has_tossed = any(" 60 in the air" in earlier for earlier in scenes)
        if not (has_tossed and scene.endswith(" 0 on the ground.")):
            return scene
        return "high" if " 60 in the air" in scene else "low"

    def pour_dry(self, at):
        """Returns the tally's caption, from its applause on."""
        self.change("space", True, at)
        self.wait_until("document.querySelector('[role=status]').textContent.includes('He returned')")
        self.change("space", False, (time.time() - self.zero) * 1000)
        self.expect_stalls(0)
        return self.caption().split(", for ")[1]

    def expect_stalls(self, count):
        times = [at for at in self.evaluate("[...seen.pictures, performance.now()]")
                 if at > self.page_zero - 100]
        stalls = sum(later - earlier > 700 for earlier, later in zip(times, times[1:]))
        if stalls > count or self.evaluate("seen.was_late"):
            raise Overloaded()


class Overloaded(Exception):
    """The machine held the page up by itself, so the case wasn't the one that was meant."""


def check(cases):
    """Each case is the right answer, a function that plays it in a new browser, and its arguments."""
    failures = 0
    for expected, play, *arguments in cases:
        found = outcome(play, arguments)
        if found != expected:
            print(f"{play.__name__}{tuple(arguments)}: expected {expected!r}, found {found!r}")
            failures += 1
    sys.exit(1 if failures else 0)


def outcome(play, arguments):
    for _ in range(3):
        with Browser() as browser, contextlib.suppress(Overloaded):
            browser.open()
            return play(browser, *arguments)
    return "a machine that's too busy"
