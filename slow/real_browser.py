#!/usr/bin/env python3
"""Kills a real Chromium, shifts its clock and goes Back, which the Stet tests can only imitate.
It also watches the title fade, which they can't see.

    stet build && slow/real_browser.py site/tmp/site
"""
import functools, http.server, json, os, signal, subprocess, sys, tempfile, threading
from time import sleep

AT_BUS_STOP = "A loop of hem has caught on the shelter."
FLAGS = """--headless --no-sandbox --no-first-run --disable-background-networking
  --remote-debugging-pipe --enable-unsafe-webgpu --enable-features=Vulkan
  --use-webgpu-adapter=swiftshader --use-angle=swiftshader --use-vulkan=swiftshader""".split()

# A software GPU is too slow to draw at the bus's real pace.
NO_DRAWING = "GPURenderPassEncoder.prototype.draw = () => {};"
HOUR_FAST = "{ const now = Date.now; Date.now = () => now() + 3600e3 }"


class Browser:
    def __init__(self, profile):
        self.profile = profile
        self.start()

    def start(self):
        (its_input, self.input), (output, its_output) = os.pipe(), os.pipe()
        command = f'exec "${{CHROME_PATH:-chromium}}" "$@" 3<&{its_input} 4>&{its_output}'
        self.process = subprocess.Popen(
            ["bash", "-c", command, "-", *FLAGS, f"--user-data-dir={self.profile}"],
            pass_fds=(its_input, its_output), start_new_session=True,
            stdout=subprocess.DEVNULL, stderr=subprocess.DEVNULL)
        os.close(its_input)
        os.close(its_output)
        self.output, self.unread, self.calls = output, b"", 0

    def call(self, method, session=None, **params):
        self.calls += 1
        message = {"id": self.calls, "method": method, "params": params}
        if session:
            message["sessionId"] = session
        os.write(self.input, json.dumps(message).encode() + b"\0")
        while True:
            while b"\0" not in self.unread:
                more = os.read(self.output, 1 << 16)
                assert more, "the browser has gone"
                self.unread += more
            line, self.unread = self.unread.split(b"\0", 1)
            reply = json.loads(line)
            if reply.get("id") == self.calls:
                assert "result" in reply, reply
                return reply["result"]

    def quit_and_start(self):
        self.call("Browser.close")
        self.process.wait()
        self.start()

    def kill(self):
        os.killpg(self.process.pid, signal.SIGKILL)
        self.process.wait()

    def crash_after(self, seconds):
        sleep(seconds)
        self.kill()
        sleep(1)
        self.start()


class Window:
    def __init__(self, browser, address, script=""):
        self.browser = browser
        self.target = browser.call("Target.createTarget", url="about:blank", newWindow=True)
        session = browser.call("Target.attachToTarget", flatten=True, **self.target)["sessionId"]
        self.call = functools.partial(browser.call, session=session)
        self.call("Page.enable")
        self.call("Page.addScriptToEvaluateOnNewDocument", source=NO_DRAWING + script)
        self.visit(address)

    def run(self, code):
        answer = self.call("Runtime.evaluate", expression=code, returnByValue=True)
        assert "exceptionDetails" not in answer, answer
        return answer["result"].get("value")

    def visit(self, address):
        self.call("Page.navigate", url=origin + address)
        sleep(3)

    def click(self, *names):
        for name in names:
            self.run(f"""[...document.querySelectorAll('button')]
              .findLast(button => (button.ariaLabel ?? button.textContent) == '{name}').click()""")
            sleep(0.3)

    def ride(self, seconds):
        self.click("Ride on")
        sleep(seconds)
        self.click("Pause")

    def texts(self, selector):
        return self.run(f"[...document.querySelectorAll('{selector}')].map(it => it.innerText)")

    def drawer(self, selector=".name button"):
        self.click("Drawer")
        texts = self.texts(selector)
        self.click("Close")
        return texts

    def place(self):
        """The courses that Copy link gives."""
        self.run("navigator.clipboard.writeText = async text => { window.copied = text }")
        self.click("Copy link")
        return int(self.run("copied").split("&at=")[1])


def expect(found, wanted):
    assert found == wanted, f"found {found!r}, and wanted {wanted!r}"


def discard_4242(browser, deed):
    Window(browser, "/?seed=7&at=1000").visit("/?seed=4242&at=5000")
    browser.quit_and_start()
    window = Window(browser, "/?seed=7")
    window.click("Ride on")
    sleep(8)
    window.click("Drawer", *deed)
    return window


START_AGAIN = ["Start again with seed 4242", "Start again"]
FORGET = ["Forget seed 4242", "Forget"]


def expect_fresh_4242(browser):
    window = Window(browser, "/?seed=4242")
    expect(window.texts(".now"), [AT_BUS_STOP])
    sleep(17)
    expect(window.drawer("#whereabouts-4242 p")[::2], ["ploughed fields", "30 minutes to go"])
    expect(window.drawer(), ["Seed 4242", "Seed 7"])


def crash_after_start_again(browser):
    discard_4242(browser, START_AGAIN).click("Pause")
    browser.crash_after(2)
    expect_fresh_4242(browser)


def crash_after_forget(browser):
    discard_4242(browser, FORGET)
    browser.crash_after(10)
    expect_fresh_4242(browser)


def link_after_crash(browser):
    discard_4242(browser, FORGET).click("Close")
    browser.crash_after(10)
    window = Window(browser, "/?seed=4242&at=3000")
    sleep(12)
    expect(window.drawer(), ["Seed 4242", "Seed 7"])
    window.visit("/?seed=4242")
    expect(window.place(), 3000)


def crash_after_new_ride(browser):
    window = discard_4242(browser, START_AGAIN)
    sleep(20)
    window.click("Pause")
    place = window.place()
    browser.crash_after(3)
    expect(Window(browser, "/?seed=4242").place(), place)


def clock_put_back(browser):
    fast = Window(browser, "/?seed=9&at=1000", HOUR_FAST)
    browser.call("Target.closeTarget", **fast.target)
    first, second = Window(browser, "/?seed=7&at=1000"), Window(browser, "/?seed=4242&at=1000")
    second.ride(20)
    first.ride(5)
    for window in first, second:
        expect(window.drawer(), ["Seed 7", "Seed 4242", "Seed 9"])
    expect(Window(browser, "/").run("location.search"), "?seed=7")
    second.ride(2)
    expect(first.drawer(), ["Seed 4242", "Seed 7", "Seed 9"])


def forget_in_another_window(browser):
    second, first = Window(browser, "/?seed=7"), Window(browser, "/?seed=4242&at=3000")
    second.click("Drawer", *FORGET, "Close")
    sleep(15)
    expect((first.place(), "Seed 4242" in second.drawer()), (3000, False))
    first.ride(2)
    expect("Seed 4242" in second.drawer(), True)


def back_after_start_again(browser):
    """Chromium seldom restores a page that was driving, so this says whether it did."""
    window = Window(browser, "/?seed=4242&at=3000")
    window.click("Ride on")
    window.run("window.isRestored = true; location.href = '/?seed=7&at=500'")
    sleep(3)
    window.click("Drawer", *START_AGAIN)
    sleep(8)
    window.click("Pause")
    place = window.place()
    window.run("history.go(-2)")
    sleep(3)
    print("restored" if window.run("window.isRestored") else "loaded afresh")
    expect(window.place(), place)
    window.visit("/?seed=4242")
    expect(window.place(), place)


def title_fades(browser):
    """It fades as the bus leaves, and for a pause only if it's in the Paused label's way."""
    for seed, (width, height, while_paused) in enumerate(
            [(568, 321, "0"), (390, 800, "1"), (1280, 760, "1")]):
        window = Window(browser, f"/?seed={seed}")
        window.call("Emulation.setDeviceMetricsOverride",
                    width=width, height=height, deviceScaleFactor=1, mobile=False)
        for buttons, seconds, opacity in [
                (["Pause"], 2, while_paused), (["Ride on"], 1, "1"), ([], 7, "0")]:
            window.click(*buttons)
            sleep(seconds)
            expect(window.run("getComputedStyle(document.querySelector('h1')).opacity"), opacity)
        browser.call("Target.closeTarget", **window.target)


class Site(http.server.SimpleHTTPRequestHandler):
    def log_message(self, *_):
        pass


server = http.server.ThreadingHTTPServer(
    ("127.0.0.1", 0), functools.partial(Site, directory=sys.argv[1]))
origin = f"http://127.0.0.1:{server.server_port}"
threading.Thread(target=server.serve_forever, daemon=True).start()
failures = 0
for case in (crash_after_start_again, crash_after_forget, link_after_crash, crash_after_new_ride,
             clock_put_back, forget_in_another_window, back_after_start_again, title_fades):
    with tempfile.TemporaryDirectory(ignore_cleanup_errors=True) as profile:
        browser = Browser(profile)
        try:
            case(browser)
            print(f"ok: {case.__name__}", flush=True)
        except AssertionError as error:
            failures += 1
            print(f"FAILED: {case.__name__}: {error}", flush=True)
        finally:
            browser.kill()
sys.exit(1 if failures else 0)
