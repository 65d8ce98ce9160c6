#!/usr/bin/env python3
# Restarts Chromium's graphics process under the built page. That wipes its canvases, which a page
# test can't do.
import functools
import http.server
import json
import os
import shutil
import subprocess
import sys
import tempfile
import threading
import time

# This is in seconds, and allows for a busy machine.
PATIENCE = 90

# These have canvases drawn by the graphics process, on a GPU that's made in software.
FLAGS = """
  --headless --no-sandbox --remote-debugging-pipe --enable-gpu --use-angle=swiftshader
  --enable-unsafe-swiftshader --ignore-gpu-blocklist --enable-gpu-rasterization
  --disable-gpu-process-crash-limit
""".split()

# The past covers the ruins, so those aren't read under it. The GPU doesn't give the same drawing
# quite the same shades each time, but they're under half a level in 255 apart on average.
HELPERS = """
  const read = canvas => {
    const { width, height } = canvas;
    const pen = new OffscreenCanvas(width, height).getContext("2d", { willReadFrequently: true });
    pen.drawImage(canvas, 0, 0);
    return pen.getImageData(0, 0, width, height).data;
  };
  const readAll = () => [...document.querySelectorAll("canvas:not(:has(+ #past))")].map(read);
  const isLike = (now, then) =>
    now.reduce((sum, level, at) => sum + Math.abs(level - then[at]), 0) < now.length;
  const areAlike = (now, then) =>
    now.length == then.length && now.every((pixels, i) => isLike(pixels, then[i]));

  let before = [], restored = false;
  const hasSettled = () => {
    const earlier = before;
    before = readAll();
    const arePainted = before.every(pixels => pixels.some(level => level > 0));
    return before.length > 0 && arePainted && areAlike(before, earlier);
  };
  document.addEventListener("contextrestored", () => restored = true, true);
  localStorage.finds = '{"village":1,"found":[0,1,2]}';
"""

IS_AS_IT_WAS = "areAlike(readAll(), before)"
GAME = "[document.body.innerText, localStorage.finds, localStorage.footprints]"


class Files(http.server.SimpleHTTPRequestHandler):
    def log_message(self, *_):
        pass


class Tab:
    def __init__(self, browser):
        self.browser, self.calls, self.unread, self.session = browser, 0, b"", {}
        target = self.call("Target.createTarget", url="about:blank")["targetId"]
        self.session = self.call("Target.attachToTarget", targetId=target, flatten=True)

    def call(self, method, **params):
        self.calls += 1
        session = {} if method.startswith("Browser.") else self.session
        request = {"id": self.calls, "method": method, "params": params, **session}
        self.browser.stdin.write(json.dumps(request).encode() + b"\0")
        self.browser.stdin.flush()
        while True:
            while b"\0" not in self.unread:
                self.unread += self.browser.stdout.read1() or sys.exit("Chromium has gone")
            message, self.unread = self.unread.split(b"\0", 1)
            reply = json.loads(message)
            if reply.get("id") == self.calls:
                return reply.get("result") or {}

    def run(self, script):
        reply = self.call("Runtime.evaluate", expression=script, returnByValue=True)
        return reply.get("result", {}).get("value")

    def click(self, label):
        button = f"""[...document.querySelectorAll("button")]
          .find(button => (button.ariaLabel ?? button.textContent) == "{label}")"""
        wait_until(f'"{label}" shows', lambda: self.run(f"!!{button}"))
        self.run(f"{button}.click()")


def wait_until(wanted, is_true):
    deadline = time.monotonic() + PATIENCE
    while not is_true():
        if time.monotonic() > deadline:
            sys.exit(f"gave up waiting until {wanted}")
        time.sleep(0.3)


def expect_to_survive_a_reset(tab, screen):
    wait_until(f"every canvas is painted, {screen}", lambda: tab.run("hasSettled()"))
    game = tab.run(GAME)
    tab.run("restored = false")
    tab.call("Browser.crashGpuProcess")
    wait_until("the browser restores its graphics", lambda: tab.run("restored"))
    wait_until(f"every canvas is as it was, {screen}", lambda: tab.run(IS_AS_IT_WAS))
    if tab.run(GAME) != game:
        sys.exit(f"the game changed, {screen}")


def play(tab, address):
    window = {"width": 640, "height": 320, "deviceScaleFactor": 1, "mobile": False}
    tab.call("Emulation.setDeviceMetricsOverride", **window)
    tab.call("Page.enable")
    tab.call("Page.addScriptToEvaluateOnNewDocument", source=HELPERS)
    tab.call("Page.navigate", url=address)
    expect_to_survive_a_reset(tab, "in the ruins")

    tab.click("Hold it up")
    expect_to_survive_a_reset(tab, "with a picture held up")

    tab.click("How to play")
    expect_to_survive_a_reset(tab, "with the help open")

    tab.click("Walk down")
    tab.click("The tin")
    expect_to_survive_a_reset(tab, "with the tin open")

    tab.click("Go back: Haytime")
    tab.click("Put aside")
    expect_to_survive_a_reset(tab, "in a memory")

    tab.click("Walk on")
    wait_until("the past fades", lambda: tab.run("!document.querySelector('#past')"))
    wait_until("the ruins are painted again", lambda: tab.run("hasSettled()"))


def main():
    names = [os.environ.get("CHROME"), os.environ.get("CHROME_PATH"), "chromium", "google-chrome"]
    chromium = next(filter(None, map(shutil.which, filter(None, names))), None)
    if chromium is None:
        sys.exit("Chromium wasn't found")

    files = functools.partial(Files, directory=os.environ["SITE"])
    server = http.server.ThreadingHTTPServer(("127.0.0.1", 0), files)
    threading.Thread(target=server.serve_forever, daemon=True).start()
    with tempfile.TemporaryDirectory(ignore_cleanup_errors=True) as profile:
        # Chromium takes its orders on descriptor 3, and answers on 4.
        command = ["sh", "-c", 'exec "$@" 3<&0 4>&1 >/dev/null 2>&1', "sh", chromium, *FLAGS]
        pipes = {"stdin": subprocess.PIPE, "stdout": subprocess.PIPE}

        # It quits when its pipe is closed.
        with subprocess.Popen([*command, f"--user-data-dir={profile}"], **pipes) as browser:
            play(Tab(browser), f"http://127.0.0.1:{server.server_port}/")


main()
