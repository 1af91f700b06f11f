"""Drives the built site in Chromium, on the real clock. A page test can't, since its tabs take turns
and its time stands still while the page works."""
import contextlib
import fcntl
import http.server
import json
import os
import subprocess
import tempfile
import threading
import time


class Site(http.server.SimpleHTTPRequestHandler):
    def __init__(self, *args):
        super().__init__(*args, directory=os.environ["SITE"])

    def do_GET(self):
        if self.path.startswith("/stores/"):
            self.path = "/"
        super().do_GET()

    def log_message(self, *_):
        pass


class Browser:
    def __init__(self, address, commands, replies, downloads):
        self.address, self.downloads = address, downloads
        self.commands, self.replies = commands, replies
        self.sent, self.unread = 0, b""

    def send(self, method, session=None, **params):
        """Doesn't wait for the answer, which a busy tab is slow to give."""
        self.sent += 1
        message = {"id": self.sent, "method": method, "params": params}
        if session:
            message["sessionId"] = session
        self.commands.write(json.dumps(message).encode() + b"\0")
        self.commands.flush()

    def call(self, method, session=None, **params):
        self.send(method, session, **params)
        while True:
            while b"\0" not in self.unread:
                more = os.read(self.replies, 1 << 16)
                assert more, "Chromium has gone"
                self.unread += more
            text, self.unread = self.unread.split(b"\0", 1)
            reply = json.loads(text)
            if reply.get("id") == self.sent:
                assert "error" not in reply, reply
                return reply["result"]

    def save(self, register):
        tab = Tab(self, "/icon.svg")
        tab.run(f"localStorage.setItem('register', {json.dumps(json.dumps(register))})")


class Tab:
    def __init__(self, browser, path):
        self.browser = browser
        target = browser.call("Target.createTarget", url="about:blank", newWindow=True, width=1400, height=1000)
        self.session = browser.call("Target.attachToTarget", flatten=True, **target)["sessionId"]
        self.visit(path)

    def visit(self, path):
        self.browser.call("Page.navigate", self.session, url=self.browser.address + path)

    def run(self, script):
        answer = self.browser.call("Runtime.evaluate", self.session, expression=script, returnByValue=True)
        assert "exceptionDetails" not in answer, answer
        return answer["result"].get("value")

    def texts(self, selector):
        return self.run(f"[...document.querySelectorAll({json.dumps(selector)})].map(it => it.textContent)")

    def shows(self, selector, words):
        return any(words in text for text in self.texts(selector))

    def middle_of(self, selector):
        until(lambda: self.texts(selector))
        return self.run(f"""{{
            const element = document.querySelector({json.dumps(selector)})
            element.scrollIntoView({{ block: 'nearest' }})
            const box = element.getBoundingClientRect();
            ({{ x: box.x + box.width / 2, y: box.y + box.height / 2 }})
        }}""")

    def click_at(self, point):
        for kind in "mouseMoved", "mousePressed", "mouseReleased":
            button = {} if kind == "mouseMoved" else {"button": "left", "clickCount": 1}
            self.browser.send("Input.dispatchMouseEvent", self.session, type=kind, **point, **button)

    def click(self, selector):
        self.click_at(self.middle_of(selector))

    def type(self, selector, text):
        self.run(f"{{ const field = document.querySelector({json.dumps(selector)}); field.focus(); field.select() }}")
        self.browser.call("Input.insertText", self.session, text=text)
        self.browser.call("Input.dispatchKeyEvent", self.session, type="keyDown", key="Enter", text="\r", windowsVirtualKeyCode=13)


def until(condition, seconds=60):
    """Returns how long it took for the condition to hold."""
    start = time.monotonic()
    while not condition():
        assert time.monotonic() - start < seconds, f"gave up after {seconds} s"
        time.sleep(0.02)
    return time.monotonic() - start


@contextlib.contextmanager
def open_browser():
    server = http.server.ThreadingHTTPServer(("127.0.0.1", 0), Site)
    threading.Thread(target=server.serve_forever, daemon=True).start()
    (their_input, commands), (replies, their_output) = os.pipe(), os.pipe()

    # Chromium takes commands on descriptor 3, and answers on 4.
    def connect_pipes():
        for number, end in enumerate([fcntl.fcntl(end, fcntl.F_DUPFD, 10) for end in (their_input, their_output)], 3):
            os.dup2(end, number)

    with tempfile.TemporaryDirectory(ignore_cleanup_errors=True) as folder:
        program = os.environ.get("CHROME") or os.environ.get("CHROME_PATH") or "chromium"
        flags = ["--headless", "--no-sandbox", "--remote-debugging-pipe", f"--user-data-dir={folder}/profile"]
        chromium = subprocess.Popen([program, *flags], preexec_fn=connect_pipes, close_fds=False, stderr=subprocess.DEVNULL)
        os.close(their_input), os.close(their_output)
        browser = Browser(f"http://127.0.0.1:{server.server_port}", open(commands, "wb"), replies, folder)
        try:
            browser.call("Browser.setDownloadBehavior", behavior="allow", downloadPath=folder)
            yield browser
        finally:
            browser.send("Browser.close")
            chromium.wait()
            server.shutdown()
