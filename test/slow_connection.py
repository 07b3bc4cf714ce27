#!/usr/bin/env python3
"""Asks the built page for the best dates, from a server that holds back the search's script.

A page test can't delay a worker's download, so this drives Chromium itself, in real time. The
visits run side by side, each in a browser of its own, and take about 40 seconds in all.
"""
import contextlib
import datetime
import http.server
import json
import os
import random
import shutil
import subprocess
import tempfile
import threading
import time
from concurrent.futures import ThreadPoolExecutor

CHROMIUM = os.environ.get("CHROME_PATH") or shutil.which("chromium") or "google-chrome"
NOT_LOADED = "The search couldn't be loaded. Check the connection, and try again."

HELPERS = """
const pause = () => new Promise(done => setTimeout(done, 20))
const text = selector => document.querySelector(selector)?.innerText.trim() ?? ""
const click = async name => {
  const buttons = [...document.querySelectorAll("button")]
  buttons.find(button => (button.ariaLabel ?? button.innerText.trim()) == name).click()
  await pause()
}
const type = async (selector, value) => {
  const field = Object.assign(document.querySelector(selector), { value })
  field.dispatchEvent(new Event("input", { bubbles: true }))
  await pause()
}
"""


class Site(http.server.SimpleHTTPRequestHandler):
    def __init__(self, *arguments):
        super().__init__(*arguments, directory=os.environ["SITE"])

    def do_GET(self):
        if "worker" in self.path:
            self.server.downloads += 1
            time.sleep(self.server.delay)
        with contextlib.suppress(ConnectionError):  # The page may have given up by now.
            super().do_GET()

    def log_message(self, *_):
        pass


class Visit:
    """A first visit to the page, on which the search takes `delay` seconds to download."""

    def __init__(self, delay, cleanup):
        self.server = http.server.ThreadingHTTPServer(("127.0.0.1", 0), Site)
        self.server.delay, self.server.downloads = delay, 0
        threading.Thread(target=self.server.serve_forever, daemon=True).start()

        profile = cleanup.enter_context(tempfile.TemporaryDirectory(ignore_cleanup_errors=True))
        flags = ["--headless", "--remote-debugging-pipe", f"--user-data-dir={profile}"]
        if os.environ.get("STET_NO_BROWSER_SANDBOX") == "1":
            flags.append("--no-sandbox")

        # Chromium takes its commands on descriptor 3, and answers on 4.
        self.browser = cleanup.enter_context(subprocess.Popen(
            ["sh", "-c", 'exec "$@" 3<&0 4>&1 >/dev/null 2>&1', "sh", CHROMIUM, *flags],
            stdin=subprocess.PIPE, stdout=subprocess.PIPE, env={**os.environ, "TMPDIR": profile},
        ))
        cleanup.callback(self.browser.terminate)

        self.session = {}
        tab = self.send("Target.createTarget", url="about:blank")
        self.session = self.send("Target.attachToTarget", flatten=True, **tab)
        self.send("Page.navigate", url=f"http://127.0.0.1:{self.server.server_port}/")
        self.run('while (!text("#best-dates")) await pause()')

    def send(self, method, **params):
        command = {"id": 1, "method": method, "params": params, **self.session}
        self.browser.stdin.write(json.dumps(command).encode() + b"\0")
        self.browser.stdin.flush()
        while True:
            line = bytearray()
            while (byte := self.browser.stdout.read(1)) != b"\0":
                assert byte, "Chromium has stopped"
                line += byte
            if "id" in (reply := json.loads(line)):
                assert "result" in reply, reply
                return reply["result"]

    def run(self, script):
        code = f"(async () => {{ {HELPERS}\n{script} }})()"
        reply = self.send("Runtime.evaluate", expression=code, awaitPromise=True, returnByValue=True)
        assert "exceptionDetails" not in reply, reply
        return reply["result"].get("value")

    def plan_the_largest_table(self):
        """Its search takes a second or more, so a delay can leave time for just a part of it."""
        rng, new_year = random.Random(1), datetime.date(2027, 1, 1)
        rows = [[f"City {city}" for city in range(60)]]
        for _ in range(500):
            days = [20 + 2 * city + rng.randrange(16) for city in range(60)]
            rows.append([str(new_year + datetime.timedelta(day)) for day in days])

        self.run(f"""
            await click("Paste springs")
            await type("textarea", {json.dumps(rows)}.join("\\n"))
            await click("Use these springs")
            for (let city = 0; city < 60; city += 8) await click("Add a stay in City " + city)
        """)

    def shown(self):
        return self.run('return (text(".finding") + " " + text(".proposal")).trim()')

    def ask(self, budget):
        seconds = self.run(f"""
            await type("#best-dates input", "{budget}")
            const started = performance.now()
            await click("Find best dates")
            while (["", "Searching…"].includes(text(".finding"))) await pause()
            return (performance.now() - started) / 1000
        """)
        assert self.server.downloads > 0, "no download was held back"
        assert seconds < 10, f"it took {seconds:.1f} seconds"
        return self.shown()


def a_short_delay_does_no_harm(visit):
    shown = visit.ask(21)
    assert shown.startswith("Best possible") and "19 → 29 of 40 springs" in shown, shown


def no_delay_changes_the_dates(visit):
    slow = visit.ask(21)
    visit.server.delay = 0
    fast = visit.ask(21)
    assert fast.startswith("Best") and slow in (fast, NOT_LOADED), (slow, fast)


def a_late_download_changes_nothing(visit):
    download_ends = time.monotonic() + visit.server.delay
    assert visit.ask(21) == NOT_LOADED, visit.shown()
    time.sleep(download_ends + 2 - time.monotonic())
    assert visit.shown() == NOT_LOADED, visit.shown()
    visit.server.delay = 0
    a_short_delay_does_no_harm(visit)


# The delays lie on each side of the eight seconds that a search may take, and of the ten in all.
CASES = [
    ("sample", 5, a_short_delay_does_no_harm),
    *[("sample", delay, no_delay_changes_the_dates) for delay in (7.5, 8.3, 9, 9.7, 11)],
    *[("largest", delay, no_delay_changes_the_dates) for delay in (7.9, 8.8)],
    ("sample", 30, a_late_download_changes_nothing),
]


def main():
    with contextlib.ExitStack() as cleanup, ThreadPoolExecutor(len(CASES)) as pool:
        # All the browsers get ready first, so that none is timed while another is starting.
        visits = [Visit(delay, cleanup) for _, delay, _ in CASES]
        for visit, (table, _, _) in zip(visits, CASES):
            if table == "largest":
                visit.plan_the_largest_table()

        runs = [pool.submit(check, visit) for visit, (_, _, check) in zip(visits, CASES)]
        for run, (table, delay, check) in zip(runs, CASES):
            print(f"{check.__name__}, {table}, {delay} s: {run.exception() or 'ok'!r}")

    return int(any(run.exception() for run in runs))


if __name__ == "__main__":
    raise SystemExit(main())
