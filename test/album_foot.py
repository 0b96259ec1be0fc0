#!/usr/bin/env python3
"""End and Tab reach the foot of an album that has pieces sent home, in the built page.

Those pieces are only drawn once they're scrolled to. A page test can't see what that does to the
album's height, since its browser lays them all out at once.
"""
import functools, http.server, json, os, shutil, subprocess, sys, tempfile, threading, time

chromium = os.environ.get("CHROME_PATH") or shutil.which("chromium")
if not chromium:
    with open(os.environ["SKIP_FILE"], "w") as skip:
        skip.write("it needs Chromium")
    sys.exit()

with open("site/src/before_the_purse.json") as file:
    save = file.read()

files = functools.partial(http.server.SimpleHTTPRequestHandler, directory=os.environ["SITE"])
server = http.server.ThreadingHTTPServer(("127.0.0.1", 0), files)
threading.Thread(target=server.serve_forever, daemon=True).start()

# Chromium reads commands from descriptor 3, and answers on 4.
profile = tempfile.TemporaryDirectory(ignore_cleanup_errors=True)
browser = subprocess.Popen(
    ["sh", "-c", 'exec "$@" 3<&0 4>&1 >/dev/null 2>&1', "sh", chromium, "--headless",
     "--no-sandbox", "--remote-debugging-pipe", f"--user-data-dir={profile.name}"],
    stdin=subprocess.PIPE, stdout=subprocess.PIPE)
session = {}


def call(method, **params):
    command = {"id": 1, "method": method, "params": params, **session}
    browser.stdin.write(json.dumps(command).encode() + b"\0")
    browser.stdin.flush()
    while True:
        reply = json.loads(b"".join(iter(lambda: browser.stdout.read(1) or b"\0", b"\0")))
        if "id" in reply:
            return reply.get("result", {})


def run(code):
    return call("Runtime.evaluate", expression=code).get("result", {}).get("value")


def wait_for(condition):
    """It has to stay true for a second, since the album may grow after a scroll has ended."""
    held = 0
    for _ in range(300):
        held = held + 1 if run(f"Boolean({condition})") else 0
        if held == 10:
            return
        time.sleep(0.1)
    sys.exit(f"this didn't come true: {condition}")


def press(key, code):
    for kind in ["keyDown", "keyUp"]:
        call("Input.dispatchKeyEvent", type=kind, key=key, windowsVirtualKeyCode=code)


try:
    target = call("Target.createTarget", url="about:blank")
    session.update(call("Target.attachToTarget", flatten=True, **target))
    call("Page.enable")
    call("Page.addScriptToEvaluateOnNewDocument", source=f"localStorage.game = {json.dumps(save)}")
    for width, height in [(360, 700), (1000, 400), (1280, 800)]:
        call("Emulation.setDeviceMetricsOverride",
             width=width, height=height, deviceScaleFactor=1, mobile=False)
        for key, code, reached in [
            ("End", 35, "document.querySelector('.leaf > button')"),
            ("Tab", 9, "document.querySelector('.album button:focus')"),
        ]:
            print(f"{key} at {width} by {height}", flush=True)
            call("Page.navigate", url=f"http://127.0.0.1:{server.server_port}/?{key}{width}")
            wait_for("document.querySelector('#map')")
            run("document.querySelectorAll('[role=tab]')[1].click()")
            wait_for("document.querySelector('.keepsakes')")
            run("document.querySelector('[role=tabpanel]').focus()")
            press(key, code)
            wait_for(f"(box => box.top >= 0 && Math.floor(box.bottom) <= {height})"
                     f"({reached}.getBoundingClientRect())")
finally:
    browser.stdin.close()  # That ends it.
    browser.wait()
