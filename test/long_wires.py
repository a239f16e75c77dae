#!/usr/bin/env python3
"""Times the built page in Chromium, as it's given the longest and most crowded wires that a link or
the browser's storage can hold. Each has to be opened or refused within a second."""
import base64
import functools
import http.server
import json
import math
import os
import random
import select
import shutil
import signal
import struct
import subprocess
import sys
import tempfile
import threading

LIMIT_MS = 1000
PATIENCE_SECONDS = 20
MOST_THAT_ARE_SEARCHED = 4000
MOST_IN_A_LINK = 65_535
STORAGE_CHARACTERS = 5_000_000

# This is where Stet's runtime puts the keys of shelf.stet.
STORED = "stet-account/:unsent/marble-track/"


def wire(headings, link=15.0):
    """The nodes of a wire that leaves the lift, and then heads these degrees below level."""
    nodes = [(58.0, 48.0)]
    for i, degrees in enumerate([42, 42] + headings):
        (x, y), length, angle = nodes[-1], 15.0 if i < 2 else link, math.radians(degrees)
        nodes.append((x + length * math.cos(angle), y + length * math.sin(angle)))
    return nodes


def circling(count, degrees_a_step):
    return wire([42 - degrees_a_step * max(step - 28, 0) for step in range(count - 3)])


def wandering(count):
    """It curls this way and that, all over the picture."""
    rng, headings, (x, y) = random.Random(1), [42] * 29, wire([42] * 29)[-1]
    while len(headings) < count - 3:
        homeward = math.sin(math.atan2(340 - y, 720 - x) - math.radians(headings[-1]))
        is_inside = 200 < x < 1240 and 200 < y < 440
        turn = rng.uniform(-30, 30) if is_inside else math.copysign(30, homeward)
        headings.append(headings[-1] + turn)
        x += 15 * math.cos(math.radians(headings[-1]))
        y += 15 * math.sin(math.radians(headings[-1]))
    return wire(headings)


def comb(more_headings=()):
    """With no more headings, it's about the longest wire that's sound."""
    down, up = [89.9] * 36, [-89.9] * 36
    valley = [89.9 - 179.8 * i / 7 for i in range(1, 7)]
    tooth = down + valley + up + valley[::-1]
    return wire([42, 42, 66] + tooth * 11 + down + valley + up + list(more_headings), link=12.1)


def link(nodes):
    numbers, last = [len(nodes), 10, 12, 14, 16], (58 * 1024, 48 * 1024)
    for x, y in nodes:
        at = (round(x * 1024), round(y * 1024))
        numbers += [32_768 + at[0] - last[0], 32_768 + at[1] - last[1]]
        last = at
    packed = struct.pack(f">{len(numbers)}H", *numbers)
    return "track=" + base64.urlsafe_b64encode(packed).decode().rstrip("=")


def saved(name, nodes, digits=None):
    points = [{"x": round(x, digits), "y": round(y, digits)} for x, y in nodes]
    track = {"nodes": points, "posts": [10, 12, 14, 16]}
    return json.dumps({"name": name, "track": track}, separators=(",", ":"))


class Chromium:
    """One tab, driven through the browser's debugging pipe."""

    def __init__(self, program, profile):
        self.process = subprocess.Popen(
            ["sh", "-c", 'exec "$@" 3<&0 4>&1 </dev/null >/dev/null', "sh", program, "--headless",
             "--no-sandbox", "--remote-debugging-pipe", f"--user-data-dir={profile}"],
            stdin=subprocess.PIPE, stdout=subprocess.PIPE, stderr=subprocess.DEVNULL,
            start_new_session=True)
        self.unread, self.calls, self.session = b"", 0, {}
        tab = self.call("Target.createTarget", url="about:blank")
        self.session = self.call("Target.attachToTarget", flatten=True, **tab)
        self.call("Page.enable")
        self.call("Performance.enable")

    def wait_for(self, is_wanted):
        while True:
            while b"\0" not in self.unread:
                if not select.select([self.process.stdout], [], [], PATIENCE_SECONDS)[0]:
                    sys.exit(f"the page hung for {PATIENCE_SECONDS} seconds")
                self.unread += os.read(self.process.stdout.fileno(), 1 << 20) or sys.exit("it quit")
            text, self.unread = self.unread.split(b"\0", 1)
            if is_wanted(message := json.loads(text)):
                return message

    def call(self, method, **params):
        self.calls += 1
        request = {"id": self.calls, "method": method, "params": params, **self.session}
        self.process.stdin.write(json.dumps(request).encode() + b"\0")
        self.process.stdin.flush()
        return self.wait_for(lambda message: message.get("id") == self.calls)["result"]

    def visit(self, address):
        self.call("Page.navigate", url=address)
        self.wait_for(lambda message: message.get("method") == "Page.loadEventFired")

    def run(self, code):
        reply = self.call("Runtime.evaluate", expression=f"(async () => {{ {code} }})()",
                          awaitPromise=True, returnByValue=True)
        if "exceptionDetails" in reply:
            sys.exit(str(reply["exceptionDetails"]))
        return reply["result"].get("value")

    def busy_ms(self):
        """The page's time on a processor since it began to load. Other work doesn't add to it."""
        metrics = self.call("Performance.getMetrics")["metrics"]
        return 1000 * next(one["value"] for one in metrics if one["name"] == "ThreadTime")

    def wait_until_drawn(self, words):
        self.run(f"""do await new Promise(requestAnimationFrame);
                     while (!document.body.innerText.includes({json.dumps(words)}));""")

    def time_until(self, step, words):
        start = self.busy_ms()
        step()
        self.wait_until_drawn(words)
        return self.busy_ms() - start

    def click(self, name):
        self.run(f"[...document.querySelectorAll('button')].find(b => b.innerText == '{name}').click()")

    def close(self):
        os.killpg(self.process.pid, signal.SIGKILL)
        self.process.wait()


def trials(tab, address):
    """Yields what's about to be tried, and a function that times it."""
    unsound = {}
    for count in [MOST_THAT_ARE_SEARCHED, MOST_IN_A_LINK]:
        unsound |= {
            f"{count} nodes in one circle": circling(count, math.degrees(0.3)),
            f"{count} nodes, one upon another": circling(count, 30),
            f"{count} nodes in a tangle": wandering(count),
            f"{count} nodes in a comb and then a circle":
                comb(-90 - 25 * i for i in range(count))[:count],
        }

    def open_link(fragment, words):
        tab.visit(address)
        return tab.time_until(lambda: tab.run(f"location.hash = '{fragment}'"), words)

    def choose_saved(texts):
        tab.visit(address)
        for name, text in texts.items():
            tab.run(f"localStorage.setItem('{STORED}{name.lower()}', {json.dumps(text)})")
        tab.visit(address)
        tab.wait_until_drawn(f"“{name}” is damaged")
        loading = tab.busy_ms()
        choosing = tab.time_until(lambda: tab.click(name), f"Couldn't open the track “{name}”")
        tab.run("localStorage.clear()")
        return max(loading, choosing)

    refused = "Couldn't open the track in that link"
    yield "a link to the longest sound wire", lambda: open_link(link(comb()), "Unsaved")
    yield "more letters than any wire takes", lambda: open_link("track=" + "A" * 500_000, refused)
    for shape, nodes in unsound.items():
        yield f"a link to {shape}", lambda: open_link(link(nodes), refused)
    for shape, nodes in unsound.items():
        yield f"saved, {shape}", lambda: choose_saved({"A": saved("A", nodes, 12)})
    yield "eight saved, each searched", lambda: choose_saved(
        {name: saved(name, circling(MOST_THAT_ARE_SEARCHED, 30), 12) for name in "ABCDEFGH"})
    most = STORAGE_CHARACTERS // len('{"x":400,"y":300},')
    yield "saved, filling the storage", lambda: choose_saved({"A": saved("A", circling(most, 17))})
    yield "eight saved, filling the storage", lambda: choose_saved(
        {name: saved(name, circling(most // 8, 17)) for name in "ABCDEFGH"})


class Quiet(http.server.SimpleHTTPRequestHandler):
    def log_message(self, *_):
        pass


def main():
    program = os.environ.get("CHROME_PATH") or shutil.which("chromium")
    if not program:
        with open(os.environ["SKIP_FILE"], "w") as reason:
            reason.write("it needs Chromium")
        return
    files = functools.partial(Quiet, directory=os.environ["SITE"])
    server = http.server.ThreadingHTTPServer(("127.0.0.1", 0), files)
    threading.Thread(target=server.serve_forever, daemon=True).start()
    with tempfile.TemporaryDirectory(ignore_cleanup_errors=True) as profile:
        tab = Chromium(program, profile)
        try:
            for title, time_it in trials(tab, f"http://127.0.0.1:{server.server_port}/"):
                print(title, end=": ", flush=True)

                # One timing can be double another, so it's the better of two that counts.
                took = min(time_it(), time_it())
                print(f"{took:.0f} ms")
                if took > LIMIT_MS:
                    sys.exit("that's over a second")
        finally:
            tab.close()


main()
