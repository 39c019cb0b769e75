#!/usr/bin/env python3
"""Checks in Chromium that a phone number reads from left to right as it was saved, beside any name.

A page's text is the same whichever way it's drawn, so this asks where each character is.
"""
import contextlib
import json
import os
import re
import shutil
import subprocess
import sys
import time
import urllib.error
import urllib.request
import uuid

URL = os.environ["URL"].rstrip("/")
ADMIN = {"email": "admin@example.com", "password": "a-long-password"}

# Each name ends in something that can turn what follows it: a script, a mark, an embedding, an
# override or an isolate. The last two get out of an isolate, and nest too deeply for another to count.
ENDINGS = ["שרה", "\u200f", "\u061c", "\u202b", "\u2067", "\u2068א", "\u2029א", "\u2069\u202e", "\u2069" + "\u202e" * 90]
VOLUNTEERS = [("أحمد", "0722 111 999"), ("Cy\u202e", "+254 700 000002")] + [
    (f"Di {ending}", f"+254 (0)71{i} 345-6.78") for i, ending in enumerate(ENDINGS)
]

# Gives each place where a text is shown within an element, with its characters from left to right.
AS_DRAWN = """(selector, text) => [...document.querySelectorAll(selector)].flatMap(element => {
  const walker = document.createTreeWalker(element, NodeFilter.SHOW_TEXT), found = []
  while (walker.nextNode()) {
    const node = walker.currentNode, start = node.data.indexOf(text)
    if (start < 0) continue
    const placed = [...text].map((character, i) => {
      const range = new Range()
      range.setStart(node, start + i)
      range.setEnd(node, start + i + 1)
      return {character, left: range.getBoundingClientRect().left}
    })
    found.push(placed.sort((a, b) => a.left - b.left).map(it => it.character).join(""))
  }
  return found
})"""

# Gives the middle of the last button in the element that has a text.
LAST_BUTTON = """(selector, text) => {
  const element = [...document.querySelectorAll(selector)].find(it => it.textContent.includes(text))
  const button = [...element.querySelectorAll("button")].at(-1)
  button.scrollIntoView({block: "center"})
  const box = button.getBoundingClientRect()
  return {x: box.x + box.width / 2, y: box.y + box.height / 2}
}"""


def eventually(attempt):
    for _ in range(600):
        with contextlib.suppress(urllib.error.URLError):
            if result := attempt():
                return result
        time.sleep(0.1)
    raise TimeoutError("it didn't happen within a minute")


class Client:
    cookie = ""

    def call(self, export, **arguments):
        headers = {"Content-Type": "application/json", "Idempotency-Key": str(uuid.uuid4()), "Cookie": self.cookie}
        request = urllib.request.Request(f"{URL}/_calls/{export}", json.dumps(arguments).encode(), headers)
        with urllib.request.build_opener(urllib.request.ProxyHandler({})).open(request, timeout=60) as reply:
            self.cookie = (reply.getheader("Set-Cookie") or self.cookie).split(";")[0]
            return json.load(reply)


class Browser:
    """One tab, which is driven by the DevTools protocol over descriptors 3 and 4."""

    def __init__(self, program):
        flags = "--headless --no-sandbox --remote-debugging-pipe --user-data-dir=profile --window-size=1600,1200"
        command = ["sh", "-c", f'exec "$0" {flags} 3<&0 4>&1 </dev/null >chromium.log 2>&1', program]
        self.process = subprocess.Popen(command, stdin=subprocess.PIPE, stdout=subprocess.PIPE)
        self.sent, self.unread, self.session = 0, b"", {}
        target = self.send("Target.createTarget", url="about:blank")
        self.session = self.send("Target.attachToTarget", flatten=True, **target)

    def send(self, method, **params):
        self.sent += 1
        self.process.stdin.write(json.dumps({"id": self.sent, "method": method, "params": params} | self.session).encode() + b"\0")
        self.process.stdin.flush()
        while True:
            while b"\0" not in self.unread:
                more = self.process.stdout.read1()
                assert more, "Chromium has stopped"
                self.unread += more
            text, self.unread = self.unread.split(b"\0", 1)
            if (message := json.loads(text)).get("id") == self.sent:
                return message.get("result", {})

    def run(self, function, *arguments):
        """This gives None while the page is changing, or if the function throws."""
        expression = f"({function})(...{json.dumps(arguments)})"
        return self.send("Runtime.evaluate", expression=expression, returnByValue=True).get("result", {}).get("value")

    def click_until(self, condition, selector, text):
        """A click can miss while the page is still settling, so this tries again."""
        def attempt():
            if self.run(condition):
                return True
            if point := self.run(LAST_BUTTON, selector, text):
                for event in ["mousePressed", "mouseReleased"]:
                    self.send("Input.dispatchMouseEvent", type=event, button="left", clickCount=1, **point)

        eventually(attempt)

    def check(self, selector, text):
        drawn = eventually(lambda: self.run(AS_DRAWN, selector, text))
        assert set(drawn) == {text}, f"{text} is drawn in {selector} as {drawn}"

    def close(self):
        self.session = {}
        self.send("Browser.close")
        self.process.wait()


def join(name, email):
    def mailed_code():
        with open("server.log") as log:
            return re.search(re.escape(email) + r".*\n.* mail: +(\S+)\n", log.read())

    person = Client()
    details = {"name": name, "email": email, "password": ADMIN["password"]}
    with contextlib.suppress(urllib.error.HTTPError):  # It's refused for want of the code.
        person.call("account/join", **details)
    person.call("account/join", **details, code=eventually(mailed_code)[1])
    return person


def check_screens(browser):
    admin = Client()
    eventually(lambda: admin.call("board/rivers") == [])
    admin.call("account/sign_in", **ADMIN)
    gauge = admin.call("gauges/add", details={"name": "Bridge", "river": "Tana", "top": 12})
    village = admin.call("villages/add", gauge_id=gauge, name="Ozi")
    admin.call("forecasts/post", gauge_id=gauge, seen=0, forecast={"height": 9.25, "message": ""})
    for i, (name, number) in enumerate(VOLUNTEERS):
        email = f"volunteer{i}@example.com"
        volunteer = join(name, email)
        volunteer.call("phones/set_mine", change={"was": None, "now": number})
        [user] = [person["id"] for person in admin.call("people/list") if person["email"] == email]
        admin.call("team/approve", village_id=village, user_id=user)
        admin.call("phone_calls/note_no_answer", village_id=village, user_id=user)

        # A name also stands before a number when its owner makes a call, posts or acknowledges.
        admin.call("people/set_role", id=user, role="forecaster")
        volunteer.call("phone_calls/note_no_answer", village_id=village, user_id=user)
        volunteer.call("forecasts/post", gauge_id=gauge, seen=i + 1, forecast={"height": 9.25, "message": ""})
        volunteer.call("acknowledgments/give", village_id=village, seen=i + 2)

    name, value = admin.cookie.split("=", 1)
    browser.send("Network.setCookie", name=name, value=value, url=URL, secure=name.startswith("__"))
    browser.send("Page.navigate", url=f"{URL}/gauges/{gauge}")
    for _, number in VOLUNTEERS:
        browser.check("table", number)
        browser.click_until("() => !!document.querySelector('dialog')", ".contacts > *", number)
        browser.check("dialog", number)
        browser.click_until("() => !document.querySelector('dialog')", "dialog footer", "Cancel")

    year = time.strftime("%Y")
    browser.check(".list small", year)
    browser.send("Page.navigate", url=f"{URL}/villages/{village}/history")
    for _, number in VOLUNTEERS:
        browser.check(".calls", number)

    browser.check(".calls", year)
    browser.check(".given", "9.25 m")


chromium = os.environ.get("CHROME_PATH") or os.environ.get("CHROME") or shutil.which("chromium")
if not chromium:
    with open(os.environ["SKIP_FILE"], "w") as reason:
        reason.write("Chromium isn't installed")
    sys.exit()

settings = {"ADMIN_EMAIL": ADMIN["email"], "ADMIN_PASSWORD": ADMIN["password"], "DATA": "data", "SMTP": "log"}
with open("server.log", "w") as log:
    server = subprocess.Popen([os.environ["PROGRAM"]], env=os.environ | settings, stdout=log, stderr=log)
    try:
        with contextlib.closing(Browser(chromium)) as tab:
            check_screens(tab)
    finally:
        server.terminate()
        server.wait()
