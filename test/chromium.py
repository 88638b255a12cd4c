"""Runs some JavaScript in the built site, in a Chromium window of 1360 by 900."""
import functools
import http.server
import json
import os
import shutil
import signal
import subprocess
import sys
import tempfile
import threading

HELPERS = """
const until = async (what, find) => {
  for (let tries = 0; tries < 1500; tries++) {
    await new Promise(resume => setTimeout(resume, 20))
    const found = find()
    if (found) return found
  }
  throw new Error(`gave up waiting for ${what}: ${document.body.innerText}`)
}

const named = (selector, text) => until(text, () =>
  [...document.querySelectorAll(selector)].find(it => it.textContent.trim() === text))
const click = async text => (await named("button, [role=menuitem]", text)).click()
const drawn = () => new Promise(resume => requestAnimationFrame(() => setTimeout(resume)))
const texts = selector => [...document.querySelectorAll(selector)].map(it => it.textContent.trim())
const field = async label => (await named("form label", label)).control

const type = (input, text) => {
  input.value = text
  input.dispatchEvent(new InputEvent("input", { bubbles: true }))
}

const seconds = {}
const timed = async (name, step) => {
  const start = performance.now()
  await step()
  await drawn()
  seconds[name] = Math.round(performance.now() - start) / 1000
}

const visit = (screen, selector) => timed(screen, async () => {
  (await named("nav a", screen)).click()
  await until(screen, () => document.querySelector(selector))
})

const preview = async (name, text) => {
  await click("Records")
  ;(await named("dialog button", "Import a spreadsheet")).click()
  const input = await until("the chooser", () => document.querySelector(".import input[type=file]"))
  const chosen = new DataTransfer()
  chosen.items.add(new File([text], "register.csv"))
  await timed(`preview of ${name}`, async () => {
    input.files = chosen.files
    input.dispatchEvent(new Event("change", { bubbles: true }))
    await until("the preview", () => document.querySelector("dialog .stats"))
  })
}

const confirmImport = name => timed(`import of ${name}`, async () => {
  await click("Import")
  await until("the dialog to close", () => !document.querySelector("dialog"))
})
"""


class Site(http.server.SimpleHTTPRequestHandler):
    def log_message(self, *_):
        pass


class Chromium:
    """Speaks the DevTools protocol, which Chromium reads on descriptor 3 and writes on 4."""

    def __init__(self, profile):
        program = os.environ.get("CHROME") or os.environ.get("CHROME_PATH") or next(
            filter(shutil.which, ["chromium", "chromium-browser", "google-chrome"]), None
        )
        if not program:
            sys.exit("Chromium wasn't found. Set CHROME_PATH.")

        flags = ["--headless", "--remote-debugging-pipe", f"--user-data-dir={profile}"]
        if os.geteuid() == 0:
            flags.append("--no-sandbox")  # It won't start as root otherwise.

        self.process = subprocess.Popen(
            ["sh", "-c", 'exec "$@" 3<&0 4>&1 >/dev/null 2>&1', "sh", program, *flags],
            stdin=subprocess.PIPE, stdout=subprocess.PIPE, start_new_session=True,
        )

    def receive(self, is_wanted):
        while True:
            text = b""
            while (byte := self.process.stdout.read(1)) != b"\0":
                text += byte or sys.exit("Chromium has stopped.")
            if is_wanted(message := json.loads(text)):
                return message

    def call(self, method, session=None, **params):
        request = {"id": 1, "method": method, "params": params}
        if session:
            request["sessionId"] = session
        self.process.stdin.write(json.dumps(request).encode() + b"\0")
        self.process.stdin.flush()
        reply = self.receive(lambda message: "id" in message)
        return reply["result"] if "result" in reply else sys.exit(f"{method}: {reply}")

    def run(self, url, script):
        target = self.call("Target.createTarget", url="about:blank")["targetId"]
        tab = self.call("Target.attachToTarget", targetId=target, flatten=True)["sessionId"]
        self.call("Page.enable", tab)
        window = {"width": 1360, "height": 900, "deviceScaleFactor": 1, "mobile": False}
        self.call("Emulation.setDeviceMetricsOverride", tab, **window)
        self.call("Page.navigate", tab, url=url)
        self.receive(lambda message: message.get("method") == "Page.loadEventFired")
        answer = self.call(
            "Runtime.evaluate", tab, expression=script, awaitPromise=True, returnByValue=True
        )
        if "exceptionDetails" in answer:
            sys.exit(answer["result"]["description"])
        return answer["result"]["value"]

    def close(self):
        os.killpg(self.process.pid, signal.SIGKILL)
        self.process.wait()


def run_in_page(steps):
    """Returns what `steps` returns. It's the body of an async function, and can use HELPERS."""
    signal.signal(signal.SIGALRM, lambda *_: sys.exit("The page took over two minutes."))
    signal.alarm(120)
    handler = functools.partial(Site, directory=os.environ["SITE"])
    server = http.server.ThreadingHTTPServer(("127.0.0.1", 0), handler)
    threading.Thread(target=server.serve_forever, daemon=True).start()
    with tempfile.TemporaryDirectory(ignore_cleanup_errors=True) as profile:
        browser = Chromium(profile)
        try:
            script = f"(async () => {{ {HELPERS} {steps} }})()"
            return browser.run(f"http://127.0.0.1:{server.server_port}/", script)
        finally:
            browser.close()
