#!/usr/bin/env python3
# Restarts Chromium's graphics process under the built site, which a page test can't do.
import functools
import http.server
import json
import os
import shutil
import signal
import subprocess
import sys
import tempfile
import threading
import time


class Handler(http.server.SimpleHTTPRequestHandler):
    def log_message(self, *_):
        pass


class Tab:
    """A tab in a Chromium of its own, driven by DevTools commands over a pipe."""

    def __init__(self, address, profile):
        chromium = (os.environ.get("CHROME") or os.environ.get("CHROME_PATH")
                    or shutil.which("chromium") or "google-chrome")
        # Without the GPU and without motion, a picture has the same pixels each time it's drawn.
        flags = ["--headless", "--remote-debugging-pipe", f"--user-data-dir={profile}",
                 "--window-size=1280,800", "--disable-gpu", "--force-prefers-reduced-motion"]
        if os.geteuid() == 0:  # Chromium has no sandbox for root. It only ever loads this site.
            flags.append("--no-sandbox")
        self.process = subprocess.Popen(
            ["sh", "-c", 'exec "$@" 3<&0 4>&1 >/dev/null', "sh", chromium, *flags],
            stdin=subprocess.PIPE, stdout=subprocess.PIPE, stderr=subprocess.DEVNULL)
        self.last_id, self.unread, self.session = 0, b"", None
        target = self.call("Target.createTarget", url=address)["targetId"]
        self.session = self.call("Target.attachToTarget", targetId=target, flatten=True)["sessionId"]
        self.wait_for("document.querySelector('main') != null")

    def call(self, method, **params):
        self.last_id += 1
        command = {"id": self.last_id, "method": method, "params": params}
        if self.session and not method.startswith("Browser."):
            command["sessionId"] = self.session
        self.process.stdin.write(json.dumps(command).encode() + b"\0")
        self.process.stdin.flush()
        while True:
            while b"\0" not in self.unread:
                self.unread += self.process.stdout.read1() or sys.exit("Chromium has gone.")
            text, self.unread = self.unread.split(b"\0", 1)
            reply = json.loads(text)
            if reply.get("id") == self.last_id:
                return reply.get("result") or reply

    def run(self, script):
        """Gives a script's value, or None if the page was replaced while it ran."""
        reply = self.call("Runtime.evaluate", expression=script, returnByValue=True,
                          awaitPromise=True)
        assert "exceptionDetails" not in reply, reply
        return reply.get("result", {}).get("value")

    def wait_for(self, script):
        assert becomes_true(lambda: self.run(script)), script

    def open_game(self, moves):
        save = json.dumps({"tower": 566, "moves": moves})
        self.run(f"localStorage.week = {json.dumps(save)}; window.isOld = true")
        self.call("Page.reload")
        self.wait_for("!window.isOld && document.querySelector('main') != null")
        self.run("addEventListener('contextlost', () => window.wasLost = true, true)")

    def pictures(self):
        """Gives each canvas's description and pixels, once they've stopped changing."""
        script = """(async () => {
          for (let frame = 0; frame < 3; frame++) await new Promise(requestAnimationFrame)
          return [...document.querySelectorAll('canvas')].map(c => [c.ariaLabel, c.toDataURL()])
        })()"""
        latest = self.run(script)
        while latest != (latest := self.run(script)):
            pass
        return latest

    def restart_graphics(self):
        self.run("window.wasLost = false")
        self.call("Browser.crashGpuProcess")
        self.wait_for("window.wasLost")


def becomes_true(condition):
    deadline = time.monotonic() + 30
    while not condition():
        if time.monotonic() > deadline:
            return False
        time.sleep(0.1)
    return True


def work(deeds):
    return [{"work": deed} for deed in deeds.split()]


# Leaves the seat at 9D at 9:21 on Monday, with news of the ring and the cat, and Tam's rumor of Uri.
NEWS_AND_RUMOR = [{"drop": "d"}] + work(
    "linger linger lower linger linger lower lower linger linger gossip")


def expect_pictures(tab, expected):
    if not becomes_true(lambda: tab.pictures() == expected):
        shown = tab.pictures()
        sys.exit(f"These didn't come back: {[one[0] for one in expected if one not in shown]}")


def the_clues_come_back_twice(tab):
    tab.open_game(NEWS_AND_RUMOR)
    before = tab.pictures()

    # These are the tower, Tam's three panels, two pictures of news and Uri's whisper.
    assert len({pixels for _, pixels in before}) == 7
    for _ in range(2):
        tab.restart_graphics()
        expect_pictures(tab, before)
        assert tab.run("document.querySelector('.clock h2').textContent") == "Monday 9:21"


def expect_every_canvas_back(tab, at_least):
    before = tab.pictures()
    assert len(before) >= at_least
    tab.restart_graphics()
    expect_pictures(tab, before)


def the_morning_comes_back(tab):
    tab.open_game(NEWS_AND_RUMOR + work("lower lower tap") + ["go_home"])
    expect_every_canvas_back(tab, at_least=5)


def friday_and_an_open_story_come_back(tab):
    tab.open_game(NEWS_AND_RUMOR + ["go_home"] + [{"drop": "a"}, "go_home"] * 4)
    tab.run("document.querySelector('.story').click()")
    tab.wait_for("document.querySelector('.chapters canvas') != null")
    expect_every_canvas_back(tab, at_least=13)


def a_move_during_the_restart_is_drawn(tab):
    tab.open_game(NEWS_AND_RUMOR + work("lower lower"))
    expected = tab.pictures()
    tab.open_game(NEWS_AND_RUMOR + work("lower"))
    tab.run("""addEventListener('contextlost', () => {
      document.querySelector('[aria-label=Lower]').click()
    }, { capture: true, once: true })""")
    tab.restart_graphics()
    expect_pictures(tab, expected)


TESTS = [
    the_morning_comes_back,
    friday_and_an_open_story_come_back,
    a_move_during_the_restart_is_drawn,
    the_clues_come_back_twice,
]


def main():
    signal.signal(signal.SIGALRM, lambda *_: sys.exit("This took too long."))
    signal.alarm(300)
    handler = functools.partial(Handler, directory=os.environ["SITE"])
    server = http.server.ThreadingHTTPServer(("127.0.0.1", 0), handler)
    threading.Thread(target=server.serve_forever, daemon=True).start()

    # Chromium may give up if its graphics crash too often, so each test has a new one.
    for test in TESTS:
        with tempfile.TemporaryDirectory(ignore_cleanup_errors=True) as profile:
            tab = Tab(f"http://127.0.0.1:{server.server_port}/", profile)
            try:
                test(tab)
            finally:
                tab.process.terminate()
                tab.process.wait()
        print("ok:", test.__name__)


main()
