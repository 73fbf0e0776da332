"""Opens the built page in Chromium, to measure what a scene can't: where each letter is drawn."""
import json
import os
import shutil
import signal
import subprocess
import sys
import tempfile
import time
from contextlib import contextmanager
from pathlib import Path

# Gives the visible characters of each match, line by line and from the left, without the spaces.
FROM_THE_LEFT = r"""selector => [...document.querySelectorAll(selector)].map(element => {
  const drawn = [], range = new Range(), walker = document.createTreeWalker(element, NodeFilter.SHOW_TEXT);
  while (walker.nextNode()) {
    for (const { 0: letter, index } of walker.currentNode.data.matchAll(/[^\s\p{Cc}\p{DI}]/gu)) {
      range.setStart(walker.currentNode, index);
      range.setEnd(walker.currentNode, index + letter.length);
      const box = [...range.getClientRects()].find(box => box.width > 0);
      if (box) drawn.push({ letter, x: box.x + box.width / 2, y: box.y + box.height / 2 });
    }
  }
  let line = 0;
  drawn.sort((a, b) => a.y - b.y).forEach((it, i) => it.line = line += i > 0 && it.y - drawn[i - 1].y > 10);
  return drawn.sort((a, b) => a.line - b.line || a.x - b.x).map(it => it.letter).join("");
})"""


def give_up(*_):
    raise TimeoutError("Chromium did not answer")


class Tab:
    def __init__(self, requests, replies):
        self.requests, self.replies, self.count, self.session = requests, replies, 0, {}

    def receive(self):
        return json.loads("".join(iter(lambda: self.replies.read(1) or sys.exit("Chromium quit"), "\0")))

    def ask(self, method, **params):
        self.count += 1
        self.requests.write(json.dumps({"id": self.count, "method": method, "params": params, **self.session}) + "\0")
        self.requests.flush()
        signal.alarm(60)
        while (reply := self.receive()).get("id") != self.count:
            pass
        signal.alarm(0)
        assert "result" in reply, (method, reply)
        return reply["result"]

    def run(self, function, *arguments):
        call = f"({function})(...{json.dumps(arguments)})"
        reply = self.ask("Runtime.evaluate", expression=call, awaitPromise=True, returnByValue=True)
        assert "exceptionDetails" not in reply, reply
        return reply["result"].get("value")

    def open(self, client, path, selector):
        """Opens a screen as that person, in a fresh browser, and waits until it has drawn `selector`."""
        address = f"http://127.0.0.1:{os.environ['PORT']}"
        if self.session:
            self.session = {}
            self.ask("Target.disposeBrowserContext", **self.context)
        self.context = self.ask("Target.createBrowserContext")
        target = self.ask("Target.createTarget", url="about:blank", **self.context)
        self.session = self.ask("Target.attachToTarget", **target, flatten=True)
        self.ask("Emulation.setDeviceMetricsOverride", width=1400, height=900, deviceScaleFactor=1, mobile=False)
        for cookie in filter(None, client.cookie.split("; ")):
            name, value = cookie.split("=", 1)
            self.ask("Network.setCookie", name=name, value=value, url=address)
        self.ask("Page.navigate", url=address + path)
        self.wait_for(selector)

    def wait_for(self, selector):
        deadline = time.monotonic() + 30
        while not self.run("selector => document.querySelector(selector) !== null", selector):
            assert time.monotonic() < deadline, (selector, self.run("() => document.body.innerText.slice(0, 500)"))
            time.sleep(0.02)
        self.wait_for_paint()

    def wait_for_paint(self):
        self.run("() => new Promise(done => requestAnimationFrame(() => requestAnimationFrame(done)))")

    def type(self, selector, text):
        self.run("selector => document.querySelector(selector).select()", selector)
        self.ask("Input.insertText", text=text)
        self.wait_for_paint()

    def texts(self, selector):
        return self.run("selector => [...document.querySelectorAll(selector)].map(it => it.innerText)", selector)

    def from_the_left(self, selector):
        return self.run(FROM_THE_LEFT, selector)

    def field_from_the_left(self, selector):
        """A field's own letters can't be measured, so this draws its value in the field's direction."""
        self.run("""selector => {
          const field = document.querySelector(selector), { direction, unicodeBidi } = getComputedStyle(field);
          document.querySelector("pre")?.remove();
          const twin = Object.assign(document.createElement("pre"), { textContent: field.value });
          Object.assign(document.body.appendChild(twin).style, { direction, unicodeBidi });
        }""", selector)
        return self.from_the_left("pre")[0]


@contextmanager
def chromium():
    program = os.environ.get("CHROME_PATH") or shutil.which("chromium")
    if not program:
        Path(os.environ["SKIP_FILE"]).write_text("Chromium isn't installed.")
        sys.exit()

    signal.signal(signal.SIGALRM, give_up)

    # Chromium reads its requests from descriptor 3, and replies on 4.
    with tempfile.TemporaryDirectory(ignore_cleanup_errors=True) as profile:
        flags = ["--headless", "--no-sandbox", "--remote-debugging-pipe", f"--user-data-dir={profile}"]
        command = ["sh", "-c", 'exec "$@" 3<&0 4>&1 >/dev/null 2>&1', "sh", program, *flags]
        options = {"encoding": "utf-8", "start_new_session": True}
        with subprocess.Popen(command, stdin=subprocess.PIPE, stdout=subprocess.PIPE, **options) as process:
            try:
                yield Tab(process.stdin, process.stdout)
            finally:
                os.killpg(process.pid, signal.SIGKILL)  # Its helpers would go on writing to the profile.
