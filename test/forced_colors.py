#!/usr/bin/env python3
"""In a high-contrast theme, what's drawn has to stand out from what's behind it.

Stet's page tests can't force colors, so this drives Chromium over the built site. It measures a
shape by taking its picture, hiding it, and comparing the two.
"""
import concurrent.futures, contextlib, functools, http.server, json, os, shutil, subprocess, sys, tempfile, threading, time

# WCAG's least contrasts.
FOR_TEXT, FOR_SHAPES = 4.5, 3.0

# The contrast of each pixel that differs between two pictures with what it was, lowest first.
CONTRASTS = """async (...pictures) => {
  const [shown, hidden] = await Promise.all(pictures.map(async picture => {
    const image = await createImageBitmap(new Blob([Uint8Array.from(atob(picture), c => c.charCodeAt(0))]))
    const pen = new OffscreenCanvas(image.width, image.height).getContext("2d")
    pen.drawImage(image, 0, 0)
    return pen.getImageData(0, 0, image.width, image.height).data
  }))
  const linear = c => c <= 10 ? c / 3294.6 : ((c / 255 + 0.055) / 1.055) ** 2.4
  const light = (p, at) => 0.05 + 0.2126 * linear(p[at]) + 0.7152 * linear(p[at + 1]) + 0.0722 * linear(p[at + 2])
  const contrasts = []
  for (let at = 0; at < shown.length; at += 4) {
    const ratio = light(shown, at) / light(hidden, at)
    if (ratio != 1) contrasts.push(Math.max(ratio, 1 / ratio))
  }
  return contrasts.sort((a, b) => a - b)
}"""


class Tab:
    def __init__(self, commands, replies):
        self.commands, self.replies, self.unread, self.sent, self.session = commands, replies, b"", 0, {}
        target = self.send("Target.createTarget", url="about:blank")
        self.session = self.send("Target.attachToTarget", flatten=True, **target)
        self.send("Emulation.setDeviceMetricsOverride", width=1280, height=1000, deviceScaleFactor=1, mobile=False)

    def send(self, method, **params):
        self.sent += 1
        self.commands.write(json.dumps(dict(id=self.sent, method=method, params=params, **self.session)).encode() + b"\0")
        self.commands.flush()
        while True:
            while b"\0" not in self.unread:
                self.unread += self.replies.read1() or sys.exit("Chromium has gone")
            message, self.unread = self.unread.split(b"\0", 1)
            reply = json.loads(message)
            if reply.get("id") == self.sent:
                assert "error" not in reply and "exceptionDetails" not in reply["result"], reply
                return reply["result"]

    def call(self, function, *args):
        expression = f"({function})(...{json.dumps(args)})"
        return self.send("Runtime.evaluate", expression=expression, awaitPromise=True, returnByValue=True)["result"].get("value")

    def wait_for(self, selector):
        deadline = time.monotonic() + 60
        while not self.call("selector => !!document.querySelector(selector)", selector):
            assert time.monotonic() < deadline, f"{selector} never came"
            time.sleep(0.02)

    def press(self, selector, then):
        self.call("selector => document.querySelector(selector).dispatchEvent(new MouseEvent('click', {bubbles: true}))", selector)
        self.wait_for(then)

    def visit(self, url, theme):
        media = {"forced-colors": "active", "prefers-color-scheme": theme, "prefers-reduced-motion": "reduce"}
        self.send("Emulation.setEmulatedMedia", features=[dict(name=name, value=media[name]) for name in media])
        self.send("Page.navigate", url=url)
        self.wait_for(".desk")

    def contrasts(self, selector, index):
        shape = f"document.querySelectorAll({json.dumps(selector)})[{index}]"
        x, y, width, height = self.call(f"() => {{ const b = {shape}.getBoundingClientRect(); return [b.x + scrollX, b.y + scrollY, b.width, b.height] }}")
        clip = dict(x=int(x) - 3, y=int(y) - 3, width=int(width) + 7, height=int(height) + 7, scale=3)
        pictures = []
        for then in ["hidden", ""]:
            pictures.append(self.send("Page.captureScreenshot", clip=clip, optimizeForSpeed=True)["data"])
            self.call(f"then => {{ {shape}.style.visibility = then }}", then)
        return self.call(CONTRASTS, *pictures)


@contextlib.contextmanager
def open_tab():
    chromium = os.environ.get("CHROME_PATH") or os.environ.get("CHROME") or shutil.which("chromium") or shutil.which("google-chrome")
    assert chromium, "Chromium isn't on PATH, or at CHROME_PATH"
    with tempfile.TemporaryDirectory(ignore_cleanup_errors=True) as profile:
        flags = ["--headless", "--remote-debugging-pipe", f"--user-data-dir={profile}"]
        if os.geteuid() == 0:
            flags.append("--no-sandbox")  # It won't start as root otherwise.

        # Chromium takes its commands on descriptor 3, and replies on 4.
        command = ["sh", "-c", 'exec "$@" 3<&0 4>&1 >/dev/null 2>&1', "sh", chromium, *flags]
        with subprocess.Popen(command, stdin=subprocess.PIPE, stdout=subprocess.PIPE) as browser:
            try:
                yield Tab(browser.stdin, browser.stdout)
            finally:
                browser.terminate()


class QuietHandler(http.server.SimpleHTTPRequestHandler):
    def log_message(self, *_):
        pass


def serve_site():
    handler = functools.partial(QuietHandler, directory=os.environ["SITE"])
    server = http.server.ThreadingHTTPServer(("127.0.0.1", 0), handler)
    threading.Thread(target=server.serve_forever, daemon=True).start()
    return f"http://127.0.0.1:{server.server_port}/"


def faint(tab, selector, least):
    """Says which matches don't stand out. A shape's edges blur, so it's judged by its better pixels."""
    count = tab.call("selector => document.querySelectorAll(selector).length", selector)
    assert count > 0, f"nothing matches {selector}"
    for index in range(count):
        contrasts = tab.contrasts(selector, index) or [1]
        contrast = contrasts[len(contrasts) * 3 // 4]
        if contrast < least:
            yield f"{selector} number {index + 1} has a contrast of {contrast:.2f}, and needs {least}"


def faults(tab):
    """Plays season 1 with no moves, and looks at each kind of screen on the way."""

    def look(stage, *shapes, within="main"):
        for selector, least in [(f"{within} svg text", FOR_TEXT)] + [(shape, FOR_SHAPES) for shape in shapes]:
            yield from (f"{stage}: {fault}" for fault in faint(tab, selector, least))

    moons, threads = ".calendar :is(.moon, .cloud, .bolt)", ":is(.thread, .legend) path"
    yield from look("night 1", moons, threads, ".feed .drop")
    thin, full = (sum(c >= FOR_SHAPES for c in tab.contrasts(".calendar .moon", night)) for night in [0, 5])
    if full <= 3 * thin:
        yield "the full moon can't be told from a thin one"

    tab.press(".tools button", then="dialog")
    yield from look("the guide", "dialog .drop", within="dialog")
    tab.press("dialog footer button", then="body:not(:has(dialog))")

    for night in range(1, 13):
        if night == 11:
            tab.press(".bat", then=".thread.faded")
            yield from look("a storm, with Alba picked", moons, threads)
        tab.press(".desk .primary", then=".ledger")
        if night == 6:
            yield from look("dawn 6", threads)
        tab.press(".desk .primary", then="main:not(:has(.ledger))")

    yield from look("the choice of groups", threads, ".members li > button")
    tab.press(".choosing .primary", then="dialog")
    tab.press("dialog .danger", then=".report")
    yield from look("the report", moons)


def faults_in(url, theme):
    with open_tab() as tab:
        tab.visit(url, theme)
        return [f"{theme}: {fault}" for fault in faults(tab)]


url = serve_site()
with concurrent.futures.ThreadPoolExecutor() as pool:
    sys.exit("\n".join(sum(pool.map(functools.partial(faults_in, url), ["light", "dark"]), [])) or 0)
