"""Drives Chromium, to find where each character of a page is drawn."""
import collections
import contextlib
import json
import os
import shutil
import signal
import subprocess
import sys
import time

from built_server import PORT

Glyph = collections.namedtuple("Glyph", "char x top bottom")

# Gives the glyphs of each block within a selector, in the text's order. The title and a select's
# options can't be measured, so each is copied to a block first. An avatar only has initials.
MEASURE = r"""selector => {
  const texts = [document.title, ...[...document.querySelectorAll("option")].map(it => it.text)];
  const copies = texts.map(text => document.body.appendChild(
    Object.assign(document.createElement("div"), {textContent: text})));
  const blocks = new Map(), range = new Range();
  const walker = document.createTreeWalker(document.body, NodeFilter.SHOW_TEXT);
  while (walker.nextNode()) {
    const node = walker.currentNode;
    let block = node.parentElement;
    if (!block.closest(selector) || block.closest(".sr-only, .avatar")) continue;
    while (/^inline|^contents/.test(getComputedStyle(block).display)) block = block.parentElement;
    if (!blocks.has(block)) blocks.set(block, []);
    for (const match of node.data.matchAll(/[^\s\p{C}\u2800]/gu)) {
      range.setStart(node, match.index);
      range.setEnd(node, match.index + match[0].length);
      const box = [...range.getClientRects()].find(it => it.width > 0);
      if (box) blocks.get(block).push([match[0], box.x + box.width / 2, box.top, box.bottom]);
    }
  }
  copies.forEach(it => it.remove());
  return [...blocks.values()];
}"""


class Tab:
    def __init__(self, process):
        self.process, self.count, self.session = process, 0, {}
        target = self.send("Target.createTarget", url="about:blank")
        self.session = self.send("Target.attachToTarget", flatten=True, **target)

    def send(self, method, **params):
        self.count += 1
        message = {"id": self.count, "method": method, "params": params} | self.session
        self.process.stdin.write(json.dumps(message).encode() + b"\0")
        self.process.stdin.flush()
        while True:
            text = bytearray()
            while (byte := self.process.stdout.read(1)) != b"\0":
                assert byte, "Chromium has stopped"
                text += byte
            reply = json.loads(text)
            if reply.get("id") == self.count:
                assert "result" in reply, reply
                return reply["result"]

    def run(self, function, *arguments):
        call = f"({function})(...{json.dumps(arguments)})"
        reply = self.send("Runtime.evaluate", expression=call, returnByValue=True)
        assert "exceptionDetails" not in reply, reply
        return reply["result"].get("value")

    def wait_for(self, selector):
        # The server draws a screen first, and it's busy until the page's script has taken over.
        is_ready = """selector => document.readyState == "complete"
          && !!document.querySelector(`body:not([aria-busy]) ${selector}`)"""
        for _ in range(1200):
            if self.run(is_ready, selector):
                return
            time.sleep(0.05)
        raise TimeoutError(f"nothing matches {selector}")

    def visit(self, address, ready):
        self.run("() => document.body?.replaceChildren()")
        self.send("Page.navigate", url=f"http://127.0.0.1:{PORT}{address}")
        self.wait_for(ready)

    def click(self, selector, ready, text=""):
        """Clicks the first match that has the text, and waits for what that brings."""
        self.run(
            """(selector, text) => [...document.querySelectorAll(selector)]
              .find(it => it.textContent.includes(text)).click()""",
            selector,
            text,
        )
        self.wait_for(ready)

    def type(self, selector, text):
        self.run("selector => document.querySelector(selector).focus()", selector)
        self.send("Input.insertText", text=text)

    def blocks(self, selector):
        return [[Glyph(*glyph) for glyph in block] for block in self.run(MEASURE, selector)]


@contextlib.contextmanager
def open_tab(client, folder):
    """Gives a tab in which the client's person is signed in."""
    program = next(filter(shutil.which, ["chromium", "chromium-browser", "google-chrome"]), None)
    if not program:
        with open(os.environ["SKIP_FILE"], "w") as reason:
            reason.write("Chromium isn't installed")
        sys.exit()

    # It only opens this app, and can't have a sandbox as root. Its pipes are descriptors 3 and 4.
    flags = ["--headless", "--no-sandbox", "--remote-debugging-pipe", "--window-size=1280,900"]
    command = ["sh", "-c", 'exec "$@" 3<&0 4>&1 >/dev/null 2>&1', "sh", program, *flags]
    command.append(f"--user-data-dir={folder}")
    pipes = {"stdin": subprocess.PIPE, "stdout": subprocess.PIPE}
    with subprocess.Popen(command, start_new_session=True, **pipes) as process:
        try:
            tab = Tab(process)
            name, value = client.cookie.split("=", 1)
            tab.send("Network.setCookie", name=name, value=value, url=f"http://127.0.0.1:{PORT}")
            yield tab
        finally:
            os.killpg(process.pid, signal.SIGKILL)
