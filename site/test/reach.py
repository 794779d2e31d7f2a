#!/usr/bin/env python3
"""Nothing lies over a control, whatever the window's width, the browser's font or the pointer.

This is a script, since a page test can't change the browser's font. It tries every 40th width from
360 to 1,920, and both sides of each media query. `SITE=… reach.py 1` tries them all.
"""
import functools, http.server, itertools, json, os, shutil, subprocess, sys, tempfile, threading

STRIDE = int(sys.argv[1]) if len(sys.argv) > 1 else 40
WIDTHS = sorted({*range(360, 1921, STRIDE), 640, 641, 760, 761, 1060, 1061})

# Each groove has hits with and without pins, so both buttons are enabled. 9/4 has the widest lines.
GROOVE = "l---------m-----.LSMSLSMSLSMSlsms.----L--s----L-sm.L-m-----m--m----"
ORDERS = {".served": f"{GROOVE}.nine_four_333.sunny", ".refusal": f"{GROOVE}.five_eight_32.sunny"}

# Gives the controls that a pointer would miss, in the middle or halfway out to an edge. With a large
# font some overhang the window, and are scrolled to. The pin buttons have to be in sight.
FIND_COVERED = """
[...document.querySelectorAll("button, select, input, summary")]
  .filter(control => control.checkVisibility() && !control.disabled)
  .filter(control => {
    control.scrollIntoView({ block: "nearest", inline: "nearest" })
    if (control.closest(".all-pins")) scrollTo(0, scrollY)
    const box = control.getBoundingClientRect()
    return [[2, 2], [1, 2], [3, 2], [2, 1], [2, 3]].some(([x, y]) => !control.contains(
      document.elementFromPoint(box.x + box.width * x / 4, box.y + box.height * y / 4)))
  })
  .map(control => control.ariaLabel ?? control.textContent)
"""


class Files(http.server.SimpleHTTPRequestHandler):
    def log_message(self, *_):
        pass


class Tab:
    """A tab in a Chromium of its own, which is driven through a pipe."""

    def __init__(self, profile):
        program = os.environ.get("CHROME_PATH") or shutil.which("chromium") or "chrome"
        flags = ["--headless", "--remote-debugging-pipe", f"--user-data-dir={profile}"]
        if os.geteuid() == 0:
            flags.append("--no-sandbox")  # Root can't have Chromium's sandbox.
        self.browser = subprocess.Popen(
            ["sh", "-c", 'exec "$@" 3<&0 4>&1 >/dev/null 2>&1', "sh", program, *flags],
            stdin=subprocess.PIPE, stdout=subprocess.PIPE)
        self.unread, self.session = b"", {}
        target = self.call("Target.createTarget", url="about:blank")
        self.session = self.call("Target.attachToTarget", flatten=True, **target)

    def call(self, method, **params):
        request = {"id": 1, "method": method, "params": params, **self.session}
        self.browser.stdin.write(json.dumps(request).encode() + b"\0")
        self.browser.stdin.flush()
        while True:
            while b"\0" not in self.unread:
                self.unread += self.browser.stdout.read1() or sys.exit("Chromium has gone")
            message, self.unread = self.unread.split(b"\0", 1)
            reply = json.loads(message)
            if "id" in reply:
                return reply["result"] if "result" in reply else sys.exit(f"{method}: {reply}")

    def ask(self, code):
        answer = self.call("Runtime.evaluate", expression=code, returnByValue=True, awaitPromise=True)
        assert "exceptionDetails" not in answer, answer
        return answer["result"].get("value")

    def visit(self, address, shows):
        self.call("Page.navigate", url=address)
        self.ask(f"""new Promise((done, fail) => {{
          setInterval(() => document.querySelector("{shows}") && done(), 20)
          setTimeout(fail, 60000, "there's no {shows}")
        }})""")

    def resize(self, width):
        # It's so tall that the board's sticky header never lies over the bars.
        self.call("Emulation.setDeviceMetricsOverride",
                  width=width, height=4000, deviceScaleFactor=1, mobile=False)
        self.ask("new Promise(done => requestAnimationFrame(() => done()))")

    def answers(self, button, is_touched):
        """Presses the middle of a button that should then be disabled."""
        found = f'document.querySelector("{button}")'
        point = self.ask(f"""(box => ({{ x: box.x + box.width / 2, y: box.y + box.height / 2 }}))
          ({found}.getBoundingClientRect())""")
        if is_touched:
            self.call("Input.dispatchTouchEvent", type="touchStart", touchPoints=[point])
            self.call("Input.dispatchTouchEvent", type="touchEnd", touchPoints=[])
        else:
            for kind in ["mousePressed", "mouseReleased"]:
                self.call("Input.dispatchMouseEvent", type=kind, button="left", clickCount=1, **point)
        return self.ask(f"""new Promise(done => {{
          setInterval(() => {found}.disabled && done(true), 20)
          setTimeout(done, 10000, false)
        }})""")

    def close(self):
        self.session = {}
        self.call("Browser.close")
        self.browser.wait()


def find_faults(tab, site):
    for font, is_touched, outcome in itertools.product([16, 20, 24], [False, True], ORDERS):
        tab.call("Page.setFontSizes", fontSizes={"standard": font})
        tab.call("Emulation.setTouchEmulationEnabled", enabled=is_touched)
        tab.visit(f"{site}/?order={ORDERS[outcome]}", outcome)
        assert tab.ask("getComputedStyle(document.documentElement).fontSize") == f"{font}px"
        assert tab.ask("matchMedia('(pointer: coarse)').matches") == is_touched
        covered = {}
        for width in WIDTHS:
            tab.resize(width)
            for control in tab.ask(FIND_COVERED):
                covered.setdefault(control, []).append(width)
        setting = f"font {font}, {'finger' if is_touched else 'mouse'}, {outcome}"
        for control, widths in covered.items():
            yield f"{setting}: {control} is covered at {widths}"

        # The pin buttons are closest together here, and one is pressed straight after the other.
        tab.resize(641)
        for button in [".all-pins :first-child", ".all-pins :last-child"]:
            if not tab.answers(button, is_touched):
                yield f"{setting}: {button} doesn't answer"


def main():
    files = functools.partial(Files, directory=os.environ["SITE"])
    server = http.server.ThreadingHTTPServer(("127.0.0.1", 0), files)
    threading.Thread(target=server.serve_forever, daemon=True).start()
    with tempfile.TemporaryDirectory(ignore_cleanup_errors=True) as profile:
        tab = Tab(profile)
        try:
            faults = list(find_faults(tab, f"http://127.0.0.1:{server.server_port}"))
        finally:
            tab.close()
    sys.exit("\n".join(faults) or None)


if __name__ == "__main__":
    main()
