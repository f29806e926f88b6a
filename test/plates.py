#!/usr/bin/env python3
"""Starts the built server, and measures where Chromium draws each character of a plate.

A scene can only read a page's text in the order that it's stored. An Arabic letter changes the
order that it's drawn in, and that of the digits around it.
"""
import contextlib
import datetime
import json
import os
import re
import shutil
import signal
import subprocess
import sys
import tempfile
import time
import urllib.request
import uuid

URL = os.environ["URL"]
DAY = str(datetime.date.today() + datetime.timedelta(days=2))

# Gives each place where the page draws this text, with its box and its characters from left to
# right. A "?" stands for a gap that something else is drawn in, or for a line break.
FIND = """(text, root = document.body) => {
  const places = [], walker = document.createTreeWalker(root, NodeFilter.SHOW_TEXT)
  while (walker.nextNode()) {
    const node = walker.currentNode
    for (let at = -1; (at = node.data.indexOf(text, at + 1)) >= 0; ) {
      const boxes = text.split("").map((sign, i) => {
        const range = new Range()
        range.setStart(node, at + i)
        range.setEnd(node, at + i + 1)
        return { sign, ...range.getBoundingClientRect().toJSON() }
      }).sort((a, b) => a.left - b.left)
      if (boxes.every(box => box.width == 0) || node.parentElement.closest(".sr-only")) continue
      const touches = (a, b) => !a || (b.left - a.right < 1.5 && Math.abs(b.top - a.top) < 8)
      places.push({
        order: boxes.map((box, i) => (touches(boxes[i - 1], box) ? "" : "?") + box.sign).join(""),
        left: boxes[0].left, right: boxes.at(-1).right, top: boxes[0].top,
      })
    }
  }
  return places
}"""

# The same, for a paragraph that has nothing but `whole` in it.
FIND_IN = f"""(text, whole) => {{
  const paragraph = document.body.appendChild(document.createElement("p"))
  paragraph.textContent = whole
  paragraph.style.whiteSpace = "nowrap"
  const places = ({FIND})(text, paragraph)
  paragraph.remove()
  return places
}}"""


def until(what, get):
    deadline = time.monotonic() + 60
    while not (found := get()):
        assert time.monotonic() < deadline, f"gave up waiting for {what}"
        time.sleep(0.05)
    return found


class Person:
    def __init__(self):
        self.cookies = urllib.request.HTTPCookieProcessor()
        self.opener = urllib.request.build_opener(urllib.request.ProxyHandler({}), self.cookies)

    def call(self, export, **arguments):
        headers = {"Content-Type": "application/json", "Idempotency-Key": str(uuid.uuid4())}
        body = json.dumps(arguments).encode()
        request = urllib.request.Request(f"{URL}/_calls/{export}", body, headers)
        return json.load(self.opener.open(request, timeout=60))

    def post_sailing(self, need, departs="14:00", next_boat="18:30"):
        posting = dict(origin="Hirtshals", destination="Larvik", need=need)
        times = dict(date=DAY, time=departs, next_date=DAY, next_time=next_boat)
        return self.call("sailings/post", zone_name="UTC", posting=posting | times)

    def offer(self, sailing, plate, meters):
        terms = dict(meters=meters, price=200)
        return self.call("offers/add", sailing_id=sailing, plate=plate, terms=terms)

    def withdraw(self, sailing, offer_id):
        offers = self.call("offers/on_sailing", sailing_id=sailing)
        self.call("offers/withdraw", seen=next(it for it in offers if it["id"] == offer_id))


class Server:
    def __init__(self, stack):
        folder = stack.enter_context(tempfile.TemporaryDirectory())
        admin = dict(ADMIN_EMAIL="admin@example.com", ADMIN_PASSWORD="a-password")
        settings = os.environ | admin | dict(SMTP="log", DATA=f"{folder}/data")
        self.log = f"{folder}/log"
        log = stack.enter_context(open(self.log, "w"))
        process = subprocess.Popen([os.environ["PROGRAM"]], env=settings, stdout=log, stderr=log)
        stack.enter_context(process)
        stack.callback(process.terminate)
        self.logged(r"ready \d+")

    def logged(self, pattern):
        return until(pattern, lambda: re.search(pattern, open(self.log).read()))

    def admin(self):
        person = Person()
        person.call("account/sign_in", email="admin@example.com", password="a-password")
        return person

    def joined(self, name):
        person, account = Person(), dict(name=name, email=f"{name}@example.com")
        person.call("account/join", password="a-password", **account)
        code = self.logged(rf'to "{name}@example.com".*\n(?:.*\n)*?.*mail: +(\w+-\w+-\w+)\n')[1]
        person.call("account/join", password="a-password", code=code, **account)
        return person


class Browser:
    """Chromium, which reads commands on descriptor 3 and answers on 4."""

    def __init__(self, stack, chromium):
        profile = stack.enter_context(tempfile.TemporaryDirectory(ignore_cleanup_errors=True))
        flags = ["--headless", "--no-sandbox", "--lang=en-US", f"--user-data-dir={profile}"]
        piped = 'exec "$@" --remote-debugging-pipe 3<&0 4>&1 >/dev/null 2>&1 </dev/null'
        pipes = dict(stdin=subprocess.PIPE, stdout=subprocess.PIPE)
        self.process = subprocess.Popen(["sh", "-c", piped, "sh", chromium, *flags], **pipes)
        stack.enter_context(self.process)  # It ends when its pipe is closed.
        self.unread, self.session, self.context = b"", {}, {}

    def send(self, method, **params):
        command = dict(id=1, method=method, params=params, **self.session)
        self.process.stdin.write(json.dumps(command).encode() + b"\0")
        self.process.stdin.flush()
        while True:
            while b"\0" not in self.unread:
                self.unread += self.process.stdout.read1() or sys.exit("Chromium has ended")
            text, self.unread = self.unread.split(b"\0", 1)
            if "id" in (reply := json.loads(text)):
                assert "result" in reply, reply
                return reply["result"]

    def run(self, function, *arguments):
        call = f"({function})(...{json.dumps(arguments)})"
        reply = self.send("Runtime.evaluate", expression=call, returnByValue=True)
        assert "exceptionDetails" not in reply, reply
        return reply["result"].get("value")

    def open(self, person, path, showing):
        """Replaces the tab with one that has only this person's cookies."""
        self.session = {}
        if self.context:
            self.send("Target.disposeBrowserContext", **self.context)
        self.context = self.send("Target.createBrowserContext")
        target = self.send("Target.createTarget", url="about:blank", **self.context)
        self.session = self.send("Target.attachToTarget", flatten=True, **target)
        self.show_as("screen")
        for cookie in person.cookies.cookiejar:
            self.send("Network.setCookie", name=cookie.name, value=cookie.value, url=URL)
        self.send("Page.navigate", url=URL + path)
        until(showing, lambda: self.shows(showing))

    def shows(self, text):
        return self.run("text => document.body?.innerText.includes(text)", text)

    def do_until(self, showing, step):
        """The server draws the first screen, and a step is lost if the script hasn't come yet."""

        def attempt():
            step()
            return any(time.sleep(0.05) or self.shows(showing) for _ in range(20))

        until(showing, attempt)

    def click(self, label, showing):
        self.do_until(showing, lambda: self.run("""label => [...document.querySelectorAll("button")]
          .find(it => (it.ariaLabel ?? it.innerText.trim()) == label)?.click()""", label))

    def open_suggestions(self, showing):
        def press_down():
            self.run("() => document.querySelector('[role=combobox]').focus()")
            self.send("Input.dispatchKeyEvent", type="keyDown", key="ArrowDown")

        self.do_until(showing, press_down)

    def show_as(self, media, width=1280):
        self.send("Emulation.setEmulatedMedia", media=media)
        size = dict(width=width, height=900, deviceScaleFactor=1, mobile=False)
        self.send("Emulation.setDeviceMetricsOverride", **size)

    def alone(self, plate):
        return self.run(FIND_IN, plate, plate)[0]["order"]

    def check(self, where, plates):
        """Each of these plates is drawn, and everywhere just as it is when it stands alone."""
        for plate in plates:
            alone = self.alone(plate)
            drawn = {place["order"] for place in self.run(FIND, plate)}
            if drawn != {alone}:
                problems.append(f"{where}: {alone!a} is drawn as {sorted(drawn)!a}")


problems = []


def moroccan_trucks_wait(browser, officer, bo):
    trucks = {"12345-\u0623-6": 17, "67890-\u0628-1": 15, "24680-\u062f-40": 16}
    sailing = officer.post_sailing(48)
    for plate, meters in trucks.items():
        bo.offer(sailing, plate, meters)
    browser.open(officer, f"/sailings/{sailing}", "The cheapest set")
    browser.click("Accept this set", "Hold back")
    browser.click("Accept", "Print for the ramp")

    browser.show_as("print")
    browser.check("the printout", trucks)
    for plate, meters in trucks.items():
        line, length = browser.run(FIND, plate)[-1], browser.run(FIND, f"{meters} m")[-1]
        if length["left"] < line["right"] or abs(length["top"] - line["top"]) > 8:
            problems.append(f"the printout: {meters} m isn't to the right of {plate!a}")

    browser.open(bo, f"/sailings/{sailing}", "You're owed \u20ac600.")
    browser.check("the dispatcher's message", trucks)


# Letters that run from right to left come first, last and in the middle, with both kinds of
# digit. Each plate also has somewhere for a line to break.
PLATES = [
    "11-\u0623-2",
    "\u0628 345 67",
    "89 101 \u062f",
    "\u0637 \u0635 \u0661\u0662\u0663",
    "45-678 \u05de-9",
    "\u05e6-12 (AB)",
    "K-OM 123 456-78",
    "GÖ X 9 8 7 6 5 4",
]


def every_screen(browser, officer, bo, ann):
    def check(where, plates=PLATES):
        for width in [1280, 900, 600, 390, 320]:
            browser.show_as("screen", width)
            browser.check(f"{where}, {width} px wide", plates)

    def check_notice(label, notice, plate):
        browser.click(f"{label} {plate}", notice)
        check(f"the notice after {label}", [plate])

    sailing = officer.post_sailing(1000, "19:00", "22:00")
    delayed = officer.post_sailing(17, "20:00", "22:00")
    for plate in PLATES:
        bo.offer(sailing, plate, 17)
    browser.open(bo, f"/sailings/{delayed}", "Offer a truck")
    browser.open_suggestions(PLATES[0])
    check("the suggested trucks")

    for plate in PLATES:
        browser.open(officer, f"/sailings/{sailing}", "The offers fall short")
        browser.click(f"Set aside {plate}", "aside?")
        check("setting an offer aside", [plate])
        browser.send("Input.insertText", text="Not booked")
        browser.click("Set it aside", "Put back")
        rival = ann.offer(delayed, plate, 17)
        check_notice("Put back", "is already on offer", plate)
        ann.withdraw(delayed, rival)
        check_notice("Put back", "is on offer again", plate)

    for title in browser.run("() => [...document.querySelectorAll('.truck')].map(it => it.title)"):
        plate = next(plate for plate in PLATES if plate in title)
        if browser.run(FIND_IN, plate, title)[0]["order"] != browser.alone(plate):
            problems.append(f"a truck's tooltip: {title!a} is drawn out of order")

    browser.click("Accept this set", "Hold back")
    browser.click("Accept", "Print for the ramp")
    check("the accepted sets")
    for posting in [sailing, delayed]:
        browser.open(officer, f"/sailings/{posting}", "The offers fall short")
        check("the officer's screen")
        browser.show_as("print", 700)
        browser.check("the printout", PLATES)

    browser.show_as("screen")
    browser.click("Call off the offers", "be undone")
    browser.click("Take no offers", "No set was accepted")
    for path, showing in [(f"/sailings/{sailing}", "will wait"), ("/my-offers", "Waits")]:
        browser.open(bo, path, showing)
        check(f"the screen that says {showing!r}")
    browser.open(bo, "/", f"{len(PLATES)} trucks wait")
    check("the dispatcher's board")

    later = officer.post_sailing(17, "23:00", "23:30")
    for plate in PLATES:
        bo.offer(later, plate, 17)
        browser.open(bo, f"/sailings/{later}", "On offer")
        check_notice("Withdraw", "is no longer on offer", plate)


def main():
    chromium = shutil.which("chromium") or shutil.which("chromium-browser")
    if not chromium:
        with open(os.environ["SKIP_FILE"], "w") as reason:
            return reason.write("Chromium isn't installed.")

    signal.signal(signal.SIGALRM, lambda *_: sys.exit("Chromium didn't answer in time"))
    signal.alarm(300)
    with contextlib.ExitStack() as stack:
        server, browser = Server(stack), Browser(stack, chromium)
        officer, bo = server.admin(), server.joined("bo")
        moroccan_trucks_wait(browser, officer, bo)
        every_screen(browser, officer, bo, server.joined("ann"))
    if problems:
        sys.exit("\n".join(problems))


if __name__ == "__main__":
    main()
