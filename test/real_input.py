#!/usr/bin/env python3
# Gives the built page the input that a page test can't. That only drags with the left button, and
# waits for the page after each step, so Chromium never holds its events back and merges them.
import functools
import http.server
import json
import math
import os
import random
import shutil
import subprocess
import sys
import tempfile
import threading
import time

SHIFT = 8
BUTTONS = {"left": 1, "right": 2, "middle": 4}


class QuietHandler(http.server.SimpleHTTPRequestHandler):
    def log_message(self, *_):
        pass


class Page:
    """One tab of a Chromium that's driven through its pipes, which are descriptors 3 and 4."""

    def __init__(self, chromium, profile, address):
        self.address, self.count, self.session, self.unread = address, 0, None, b""
        self.process = subprocess.Popen(
            ["sh", "-c", 'exec "$@" 3<&0 4>&1 </dev/null >/dev/null 2>&1', "sh", chromium,
             "--headless", "--no-sandbox", "--remote-debugging-pipe", "--window-size=1400,1000",
             "--hide-scrollbars", f"--user-data-dir={profile}"],
            stdin=subprocess.PIPE, stdout=subprocess.PIPE, bufsize=0)
        target = self.call("Target.createTarget", url="about:blank")["targetId"]
        attached = self.call("Target.attachToTarget", targetId=target, flatten=True)
        self.session = attached["sessionId"]

    def send(self, method, **params):
        self.count += 1
        message = {"id": self.count, "method": method, "params": params}
        if self.session:
            message["sessionId"] = self.session
        self.process.stdin.write(json.dumps(message).encode() + b"\0")
        return self.count

    def call(self, method, **params):
        number = self.send(method, **params)
        while True:
            while b"\0" not in self.unread:
                more = self.process.stdout.read(65536)
                assert more, "Chromium has gone"
                self.unread += more
            text, self.unread = self.unread.split(b"\0", 1)
            reply = json.loads(text)
            if reply.get("id") == number:
                assert "error" not in reply and "exceptionDetails" not in reply["result"], reply
                return reply["result"]

    def run(self, script):
        reply = self.call(
            "Runtime.evaluate", expression=script, awaitPromise=True, returnByValue=True)
        return reply["result"].get("value")

    def settle(self):
        self.run("new Promise(done => requestAnimationFrame(() => setTimeout(done)))")

    def click(self, label):
        self.run(f"""[...document.querySelectorAll("button")]
            .find(button => button.textContent.trim() == {json.dumps(label)}).click()""")
        self.settle()

    def open_empty_pattern(self, phrases=()):
        self.call("Page.navigate", url=self.address)
        while not self.run("!!document.querySelector('.sheet')"):
            time.sleep(0.02)
        for label in ["Clear the wall", "Pattern"]:
            self.click(label)
        for phrase in phrases:
            self.run("document.querySelector('.words input').focus()")
            self.call("Input.insertText", text=phrase)
            self.click("Add")
        self.scale, self.left, self.top = self.run(
            "(({ a, e, f }) => [a, e, f])(document.querySelector('.sheet').getScreenCTM())")

    def pixel(self, point):
        return {"x": self.left + point[0] * self.scale, "y": self.top + point[1] * self.scale}

    def freeze(self):
        spin = "for (const end = performance.now() + 300; performance.now() < end; );"
        self.send("Runtime.evaluate", expression=spin)
        time.sleep(0.03)

    def mouse(self, kind, point, wait=False, button="left", **more):
        (self.call if wait else self.send)(
            "Input.dispatchMouseEvent", type=kind, **self.pixel(point), button=button,
            buttons=0 if kind == "mouseReleased" else BUTTONS[button], clickCount=1, **more)

    def shift(self, is_down):
        self.send("Input.dispatchKeyEvent", type="rawKeyDown" if is_down else "keyUp", key="Shift",
                  code="ShiftLeft", modifiers=SHIFT if is_down else 0)

    def stroke(self, points, pause, wait=True, button="left"):
        self.mouse("mousePressed", points[0], button=button)
        for point in points[1:]:
            time.sleep(pause)
            self.mouse("mouseMoved", point, button=button)
        self.mouse("mouseReleased", points[-1], wait, button)

    def saved_lines(self):
        self.settle()
        shapes = json.loads(self.run("localStorage.getItem('sign')"))["drawing"]["shapes"]
        return [[(it["x"], it["y"]) for it in line] for shape in shapes for line in shape["lines"]]

    def close(self):
        self.send("Browser.close")
        self.process.wait()


def distance_to(line, point):
    def to_edge(a, b):
        a, b, p = complex(*a), complex(*b), complex(*point)
        along = 0 if a == b else min(max(((p - a) / (b - a)).real, 0), 1)
        return abs(a + (b - a) * along - p)

    return min(to_edge(a, b) for a, b in zip(line, line[1:] + line[-1:]))


def filled_in(line):
    return line + [(a[0] + (b[0] - a[0]) * i / 8, a[1] + (b[1] - a[1]) * i / 8)
                   for a, b in zip(line, line[1:]) for i in range(1, 8)]


def check_follows(saved, drawn, most):
    """Each line has to keep within `most` millimeters of the other."""
    gap = max(distance_to(one, point)
              for one, other in [(saved, drawn), (drawn, saved)] for point in filled_in(other))
    assert gap <= most, f"the saved line is up to {gap:.0f} mm from what was drawn"


def an_o_just_after_another_stroke_is_round(page):
    phrases = ["Beer & Billiards", "Happy Birthday", "Fried Chicken", "Luigi's Pizzeria",
               "Bed & Breakfast"]
    circle = [(200 + 70 * math.sin(math.tau * i / 60), 130 - 70 * math.cos(math.tau * i / 60))
              for i in range(61)]
    for count, pause, slowness in [(5, 0.1, 1), (3, 0.2, 4)]:
        page.open_empty_pattern(phrases[:count])
        page.call("Emulation.setCPUThrottlingRate", rate=slowness)
        page.stroke([(60, 60), (60, 193)], 0.01, wait=False)
        time.sleep(pause)
        page.stroke(circle, 0.01)
        page.call("Emulation.setCPUThrottlingRate", rate=1)
        check_follows(page.saved_lines()[-1], circle, 2)


def wandering_line(rng):
    """Its steps are long enough to be kept, and it turns gently enough not to be rounded off."""
    at, bearing, line = complex(800, 450), rng.uniform(0, math.tau), []
    for step in range(40):
        if step % 8 == 0:
            turn = rng.choice([-1, 1]) * rng.uniform(0.15, 0.4)
        line.append((at.real, at.imag))
        bearing += turn
        at += complex(math.cos(bearing), math.sin(bearing)) * rng.uniform(8, 10)
    return line


def any_line_is_saved_as_drawn_whenever_the_page_freezes(page):
    for seed in range(8):
        rng = random.Random(seed)
        line, frozen_at = wandering_line(rng), 5 * seed
        pointer = {"pointerType": ["mouse", "pen"][seed % 2]}
        page.open_empty_pattern()
        for i, point in enumerate(line):
            if i == frozen_at:
                page.freeze()
            # The last place is only told when the pen lifts.
            kind = "mousePressed" if i == 0 else "mouseMoved" if i < 39 else "mouseReleased"
            page.mouse(kind, point, wait=i == 39, **pointer)
            time.sleep(0.004)
        [saved] = page.saved_lines()
        check_follows(saved, line, 2)


def the_eraser_takes_what_it_went_over_while_the_page_froze(page):
    page.open_empty_pattern()
    for dot in [(500, 200), (500, 450)]:
        page.stroke([dot], 0)
    page.click("Erase")
    page.freeze()
    page.stroke([(300, 450), (300, 200), (700, 200), (700, 450)], 0.02)
    assert page.saved_lines() == [[(500, 450)]], "it took a short cut"


def shift_keeps_its_corners_whenever_the_page_freezes(page):
    """Chromium merges moves right past a key, and tells the page of the key afterward."""
    corners = [(200, 200), (800, 200), (800, 700), (300, 700)]
    for frozen_at in range(3):
        page.open_empty_pattern()
        page.mouse("mousePressed", corners[0], modifiers=SHIFT)
        for i, corner in enumerate(corners[1:]):
            if i == frozen_at:
                page.freeze()
            page.shift(True)
            for point in [(1200, 100 + 200 * i), corner]:
                time.sleep(0.01)
                page.mouse("mouseMoved", point, modifiers=SHIFT)
            time.sleep(0.01)
            page.shift(False)
        page.mouse("mouseReleased", corners[-1], wait=True)
        [saved] = page.saved_lines()

        # A corner is cut across, 10 mm from each side.
        check_follows(saved, corners, 7.5)


def only_the_left_button_draws(page):
    page.open_empty_pattern()
    # Clearing the wall was a step to undo, which a reload forgets.
    page.open_empty_pattern()
    line = [(200, 300), (500, 300)]
    for button, lines in [("right", []), ("middle", []), ("left", [line])]:
        page.stroke(line, 0.01, button=button)
        assert page.saved_lines() == lines, f"the {button} button left {page.saved_lines()}"
        can_undo = page.run("!document.querySelector('[aria-label=Undo]').matches("
                            "':disabled, [aria-disabled=true]')")
        assert can_undo == bool(lines), f"Undo is wrong after the {button} button"


CHECKS = [
    an_o_just_after_another_stroke_is_round,
    any_line_is_saved_as_drawn_whenever_the_page_freezes,
    the_eraser_takes_what_it_went_over_while_the_page_froze,
    shift_keeps_its_corners_whenever_the_page_freezes,
    only_the_left_button_draws,
]


def main():
    chromium = os.environ.get("CHROME_PATH") or os.environ.get("CHROME") or shutil.which("chromium")
    if not chromium:
        with open(os.environ["SKIP_FILE"], "w") as file:
            file.write("Chromium wasn't found.")
        return

    handler = functools.partial(QuietHandler, directory=os.environ["SITE"])
    server = http.server.ThreadingHTTPServer(("127.0.0.1", 0), handler)
    threading.Thread(target=server.serve_forever, daemon=True).start()
    failures = []
    with tempfile.TemporaryDirectory(ignore_cleanup_errors=True) as profile:
        page = Page(chromium, profile, f"http://127.0.0.1:{server.server_port}/")
        try:
            for check in CHECKS:
                try:
                    check(page)
                except AssertionError as error:
                    failures.append(f"{check.__name__}: {error}")
        finally:
            page.close()
    if failures:
        sys.exit("\n".join(failures))


if __name__ == "__main__":
    main()
