"""Plays the built site in Chromium, to read what Stet's page tests can't."""
import contextlib
import fcntl
import functools
import http.server
import json
import os
import shutil
import subprocess
import tempfile
import threading

# The page gets a frame only when a script gives it one, so a ride goes the same way every time.
FRAMES = """
let waiting = [], now = 0;
window.nextPaint = (request => () => new Promise(request))(requestAnimationFrame.bind(window));
window.requestAnimationFrame = callback => waiting.push(callback);
window.passFrame = async () => {
  now += 250;
  for (const callback of waiting.splice(0)) callback(now);
  await new Promise(resolve => setTimeout(resolve));
};
"""

DECODE = """async png => {
  const bytes = Uint8Array.from(atob(png), letter => letter.charCodeAt(0));
  const picture = await createImageBitmap(new Blob([bytes]));
  const pen = new OffscreenCanvas(picture.width, picture.height).getContext("2d");
  pen.drawImage(picture, 0, 0);
  return [...pen.getImageData(0, 0, picture.width, picture.height).data];
}"""


class Tab:
    def __init__(self, commands, replies):
        self.commands, self.replies = commands, replies
        self.last_id, self.session = 0, {}
        target = self.call("Target.createTarget", url="about:blank")
        self.session = self.call("Target.attachToTarget", flatten=True, **target)
        self.call("Page.enable")
        self.call("Page.addScriptToEvaluateOnNewDocument", source=FRAMES)

    def receive(self):
        message = bytearray()
        while (byte := self.replies.read(1)) != b"\0":
            assert byte, "Chromium has quit"
            message += byte
        return json.loads(message)

    def call(self, method, **params):
        self.last_id += 1
        command = {"id": self.last_id, "method": method, "params": params, **self.session}
        self.commands.write(json.dumps(command).encode() + b"\0")
        self.commands.flush()
        while (reply := self.receive()).get("id") != self.last_id:
            pass
        assert "error" not in reply, reply
        return reply["result"]

    def evaluate(self, code):
        reply = self.call("Runtime.evaluate", expression=code, awaitPromise=True, returnByValue=True)
        assert "exceptionDetails" not in reply, reply
        return reply["result"].get("value")

    def visit(self, address):
        self.shrink()
        self.call("Page.navigate", url=address)
        while self.receive().get("method") != "Page.loadEventFired":
            pass
        self.wait_until(lambda: self.text(".choosing"))

    def text(self, selector):
        return self.evaluate(f"document.querySelector({json.dumps(selector)})?.textContent")

    def key_down(self, code, key=None):
        self.call("Input.dispatchKeyEvent", type="keyDown", code=code, key=key or code)

    def key_up(self, code, key=None):
        self.call("Input.dispatchKeyEvent", type="keyUp", code=code, key=key or code)

    def wait(self, seconds):
        for _ in range(round(seconds * 4)):
            self.evaluate("passFrame()")

    def wait_until(self, condition):
        for _ in range(400):
            if condition():
                return
            self.wait(0.25)
        raise AssertionError("it didn't happen in 100 seconds of the ride")

    def click(self, selector):
        self.evaluate(f"document.querySelector({json.dumps(selector)}).click()")
        self.wait(0.25)

    def start_ride(self, road):
        self.click(f'[aria-label="Ride {road}"]')

    def resize(self, width, height):
        self.call(
            "Emulation.setDeviceMetricsOverride",
            width=width, height=height, deviceScaleFactor=1, mobile=False,
        )

        # The page hears of its new size just before it's next painted.
        self.evaluate("window.nextPaint?.()")

    def shrink(self):
        """A small window is quicker to draw."""
        self.resize(400, 300)

    def force_colors(self, theme):
        """The theme is "light" or "dark", or None for the page's own colors."""
        features = {"forced-colors": "active", "prefers-color-scheme": theme} if theme else {}
        self.call(
            "Emulation.setEmulatedMedia",
            features=[{"name": name, "value": value} for name, value in features.items()],
        )

    def boxes(self, selector):
        return self.evaluate(
            f"[...document.querySelectorAll({json.dumps(selector)})]"
            ".map(element => element.getBoundingClientRect().toJSON())"
        )

    def pixels(self, x, y, width=1, height=1):
        """The colors that a player sees in a part of the window, row by row."""
        clip = {"x": int(x), "y": int(y), "width": int(width), "height": int(height), "scale": 1}
        picture = self.call("Page.captureScreenshot", clip=clip)["data"]
        values = self.evaluate(f"({DECODE})('{picture}')")
        return [tuple(values[at : at + 3]) for at in range(0, len(values), 4)]


class Site(http.server.SimpleHTTPRequestHandler):
    def log_message(self, *_):
        pass


def start_chromium(profile, commands, replies):
    program = os.environ.get("CHROME_PATH") or os.environ.get("CHROME") or shutil.which("chromium")
    assert program, "Chromium isn't on the PATH"
    flags = ["--headless", "--mute-audio", "--remote-debugging-pipe", f"--user-data-dir={profile}"]

    # Root can't have Chromium's sandbox. The only page that it opens is this site's.
    if os.geteuid() == 0:
        flags.append("--no-sandbox")

    # Chromium reads its commands from descriptor 3, and replies on 4.
    def connect_pipes():
        spares = [fcntl.fcntl(pipe, fcntl.F_DUPFD_CLOEXEC, 5) for pipe in (commands, replies)]
        os.dup2(spares[0], 3)
        os.dup2(spares[1], 4)

    return subprocess.Popen(
        [program, *flags], preexec_fn=connect_pipes, close_fds=False, stderr=subprocess.DEVNULL
    )


@contextlib.contextmanager
def open_tab():
    """Opens the site's first screen in a fresh browser."""
    with contextlib.ExitStack() as stack:
        profile = stack.enter_context(tempfile.TemporaryDirectory(ignore_cleanup_errors=True))
        (its_commands, commands), (replies, its_replies) = os.pipe(), os.pipe()
        browser = start_chromium(profile, its_commands, its_replies)
        os.close(its_commands)
        os.close(its_replies)

        # Chromium quits when its pipes are closed.
        stack.callback(browser.wait)
        tab = Tab(stack.enter_context(open(commands, "wb")), stack.enter_context(open(replies, "rb")))

        handler = functools.partial(Site, directory=os.environ["SITE"])
        server = stack.enter_context(http.server.ThreadingHTTPServer(("127.0.0.1", 0), handler))
        threading.Thread(target=server.serve_forever, daemon=True).start()
        stack.callback(server.shutdown)
        tab.visit(f"http://127.0.0.1:{server.server_port}/")
        yield tab
