"""Drives the built site in a real Chromium, for what a page test can't do or see."""
import contextlib
import fcntl
import functools
import http.server
import json
import os
import shutil
import signal
import subprocess
import tempfile
import threading
import time

FLAGS = """--headless --no-sandbox --remote-debugging-pipe --no-first-run --disable-dev-shm-usage
  --disable-background-networking --disable-gpu-watchdog --enable-unsafe-webgpu
  --use-angle=swiftshader --enable-features=Vulkan --use-vulkan=swiftshader
  --use-webgpu-adapter=swiftshader""".split()

# Drawing in software is slow, and these scripts look at no painting.
DRAW_NOTHING = "GPURenderPassEncoder.prototype.draw = () => {}"
PATIENCE_SECONDS = 240

# Whether IndexedDB has every kept day as it was last saved, going by the time of that save.
HAS_EVERY_SAVE = """(async () => {
  const answer = request => new Promise(done => request.onsuccess = () => done(request.result))
  let copies = ''
  for (const { name } of await indexedDB.databases()) {
    const database = await answer(indexedDB.open(name))
    for (const store of database.objectStoreNames) {
      const records = await answer(database.transaction(store).objectStore(store).getAll())
      copies += JSON.stringify(records, (_, value) => value instanceof Map ? [...value] : value)
    }
    database.close()
  }
  return Object.entries(localStorage)
    .every(([key, text]) => !key.includes('/day/') || copies.includes(JSON.parse(text).saved))
})()"""


class QuietFiles(http.server.SimpleHTTPRequestHandler):
    def log_message(self, *_):
        pass


@functools.cache
def site():
    files = functools.partial(QuietFiles, directory=os.environ["SITE"])
    server = http.server.ThreadingHTTPServer(("127.0.0.1", 0), files)
    threading.Thread(target=server.serve_forever, daemon=True).start()
    return f"http://127.0.0.1:{server.server_port}"


@contextlib.contextmanager
def fresh_browser(*flags, copy_of=None):
    with tempfile.TemporaryDirectory(ignore_cleanup_errors=True) as profile:
        if copy_of:
            shutil.copytree(copy_of.profile, profile, symlinks=True, dirs_exist_ok=True)
        browser = Browser(profile, flags)
        try:
            yield browser
        finally:
            browser.kill()


class Browser:
    """A browser with one tab, which is spoken to by the DevTools protocol."""

    def __init__(self, profile, flags):
        program = os.environ.get("CHROME_PATH") or shutil.which("chromium")
        command = [program, "about:blank", f"--user-data-dir={profile}", *FLAGS, *flags]
        self.profile = profile
        (their_input, our_output), (our_input, their_output) = os.pipe(), os.pipe()

        # Chromium reads commands from descriptor 3, and answers on 4.
        def connect():
            ends = [fcntl.fcntl(end, fcntl.F_DUPFD, 5) for end in (their_input, their_output)]
            os.dup2(ends[0], 3)
            os.dup2(ends[1], 4)

        self.process = subprocess.Popen(
            command, preexec_fn=connect, close_fds=False, start_new_session=True,
            stdout=subprocess.DEVNULL, stderr=subprocess.DEVNULL,
        )
        os.close(their_input)
        os.close(their_output)
        self.commands, self.replies = open(our_output, "wb", 0), open(our_input, "rb", 0)
        self.unread, self.sent, self.session = b"", 0, {}
        target = self.send("Target.createTarget", url="about:blank")
        self.session = self.send("Target.attachToTarget", flatten=True, **target)
        self.send("Page.enable")
        self.send("Page.addScriptToEvaluateOnNewDocument", source=DRAW_NOTHING)
        self.send(
            "Emulation.setDeviceMetricsOverride",
            width=320, height=568, deviceScaleFactor=1, mobile=False,
        )

    def kill(self):
        with contextlib.suppress(ProcessLookupError):
            os.killpg(self.process.pid, signal.SIGKILL)
        self.process.wait()

    def send(self, method, **params):
        self.sent += 1
        message = {"id": self.sent, "method": method, "params": params, **self.session}
        self.commands.write(json.dumps(message).encode() + b"\0")
        while True:
            while b"\0" not in self.unread:
                more = self.replies.read(1 << 16)
                assert more, "Chromium has gone"
                self.unread += more
            text, self.unread = self.unread.split(b"\0", 1)
            reply = json.loads(text)
            if reply.get("id") == self.sent:
                return reply.get("result", {})

    def value(self, expression):
        """The value of some JavaScript, or None if it throws or the page is on its way out."""
        answer = self.send(
            "Runtime.evaluate", expression=expression, returnByValue=True, awaitPromise=True,
        )
        return None if "exceptionDetails" in answer else answer.get("result", {}).get("value")

    def until(self, expression):
        deadline = time.monotonic() + PATIENCE_SECONDS
        while not self.value(expression):
            assert time.monotonic() < deadline, f"never: {expression}"
            time.sleep(0.05)

    def leave_by(self, step):
        """Runs some JavaScript that leaves the page, and waits for the next to show its day."""
        left = self.value("performance.timeOrigin")
        self.value(step)
        self.until(f"performance.timeOrigin != {left} && location.search.startsWith('?seed=')")
        self.until("!!document.querySelector('.seat')")

    def visit(self, address):
        self.leave_by(f"location.assign({json.dumps(site() + address)})")

    def texts(self, selector):
        return self.value(
            f"[...document.querySelectorAll({json.dumps(selector)})].map(it => it.textContent)"
        )

    def click(self, label):
        button = f"""[...document.querySelectorAll('button')]
          .find(it => (it.ariaLabel ?? it.textContent) == {json.dumps(label)})"""
        self.until(f"!!{button}")
        self.value(f"{button}.click()")

    def press(self, key):
        for kind in ("keyDown", "keyUp"):
            self.send("Input.dispatchKeyEvent", type=kind, key=key, code=key)

    def pause_at(self, clock):
        """The page presses Pause itself, so that a slow machine can't miss the moment."""
        self.value(f"""new MutationObserver((_, observer) => {{
          if (!document.querySelector('.whereabouts').textContent.startsWith('{clock}')) return
          document.querySelector('[aria-label=Pause]').click()
          observer.disconnect()
        }}).observe(document.body, {{ subtree: true, childList: true, characterData: true }})""")

    def until_paused(self):
        self.until("document.querySelector('[aria-label=Pause]').ariaPressed == 'true'")

    def until_saved(self):
        """Each save is copied to IndexedDB a moment later, so that it can outlast a crash."""
        self.until(HAS_EVERY_SAVE)

    def clock(self):
        return self.texts(".whereabouts")[0].split(",")[0]

    def story(self, beginning):
        """The latest story that begins like this, as the keys find it."""
        told = None
        while not (story := self.texts(".caption")[0]).startswith(beginning):
            assert story != told, f"no story begins {beginning}"
            told = story
            self.press("ArrowUp")
        return story

    def glovebox(self):
        self.click("Glovebox")
        self.until("!!document.querySelector('.glovebox')")
        return self.texts(".kept-day strong")
