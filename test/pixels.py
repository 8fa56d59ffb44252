#!/usr/bin/env python3
"""Looks at what a page test can't in the built site: Chromium's pixels, a clipboard that refuses,
and a drag with the right button."""
import contextlib
import functools
import http.server
import itertools
import json
import os
import subprocess
import sys
import tempfile
import threading

# Every picture is aimed at her chin, just under her lips.
MABELS_CHIN = [0xF2, 0xBD, 0x98]
MABELS_LIPS = [0xB5, 0x36, 0x2F]


class Tab:
    """Drives Chromium by its DevTools protocol, in which each message ends in a zero byte."""

    def __init__(self, chromium, address):
        self.chromium, self.session, self.calls, self.unread = chromium, {}, 0, b""
        target = self.call("Target.createTarget", url="about:blank")
        self.session = self.call("Target.attachToTarget", **target, flatten=True)
        self.resize(1280)
        self.call("Page.navigate", url=address)
        self.run("while (!document.querySelector('#picture')) await new Promise(requestAnimationFrame)")

    def call(self, method, **params):
        self.calls += 1
        request = {"id": self.calls, "method": method, "params": params, **self.session}
        self.chromium.stdin.write(json.dumps(request).encode() + b"\0")
        self.chromium.stdin.flush()
        while True:
            while b"\0" not in self.unread:
                self.unread += self.chromium.stdout.read1() or sys.exit("Chromium has stopped.")
            message, self.unread = self.unread.split(b"\0", 1)
            reply = json.loads(message)
            if reply.get("id") == self.calls:
                return reply["result"]

    def run(self, script):
        expression = f"(async () => {{ {script} }})()"
        reply = self.call("Runtime.evaluate", expression=expression, awaitPromise=True, returnByValue=True)
        assert "exceptionDetails" not in reply, reply
        return reply["result"].get("value")

    def resize(self, width, height=800):
        self.call("Emulation.setDeviceMetricsOverride", width=width, height=height, deviceScaleFactor=1, mobile=False)

    def slide(self, **notches):
        for control, notch in notches.items():
            self.run(f"""
                const slider = document.querySelector('#slider-{control}')
                slider.value = {notch}
                slider.dispatchEvent(new Event('input', {{ bubbles: true }}))
                await new Promise(requestAnimationFrame)
            """)

    def press(self, label):
        self.run(f"""
            [...document.querySelectorAll('button')].find(button => button.textContent == '{label}').click()
            await new Promise(requestAnimationFrame)
        """)

    def force_colors(self, theme):
        features = {"forced-colors": "active", "prefers-color-scheme": theme}
        self.call("Emulation.setEmulatedMedia", features=[dict(name=k, value=v) for k, v in features.items()])
        self.run("await Promise.allSettled(document.getAnimations().map(fade => fade.finished))")

    def look(self, selector, area):
        """The colors on the screen in an area of each element, which is worked out from its box."""
        png = self.call("Page.captureScreenshot")["data"]
        areas = self.run(f"""
            const bytes = Uint8Array.from(atob('{png}'), c => c.charCodeAt(0))
            const image = await createImageBitmap(new Blob([bytes]))
            const canvas = new OffscreenCanvas(image.width, image.height).getContext('2d')
            canvas.drawImage(image, 0, 0)
            return [...document.querySelectorAll('{selector}')].map(element => {{
                const {{ x, y, width, height }} = element.getBoundingClientRect()
                return [...canvas.getImageData({area}).data]
            }})
        """)
        return [[data[at:at + 3] for at in range(0, len(data), 4)] for data in areas]

    def middles(self, selector):
        """The color on the screen in the middle of each element."""
        return [color for [color] in self.look(selector, "x + width / 2, y + height / 2, 1, 1")]


class QuietFiles(http.server.SimpleHTTPRequestHandler):
    def log_message(self, *_):
        pass


@contextlib.contextmanager
def open_tab():
    files = functools.partial(QuietFiles, directory=os.environ["SITE"])
    server = http.server.ThreadingHTTPServer(("127.0.0.1", 0), files)
    threading.Thread(target=server.serve_forever, daemon=True).start()
    with tempfile.TemporaryDirectory(ignore_cleanup_errors=True) as profile:
        command = [
            "sh", "-c", 'exec "$@" 3<&0 4>&1 >/dev/null 2>&1', "sh",  # Its pipes have to be 3 and 4.
            os.environ.get("CHROME_PATH", "chromium"), "--headless", "--no-sandbox", "--disable-gpu",
            "--hide-scrollbars", "--remote-debugging-pipe", f"--user-data-dir={profile}",
        ]
        with subprocess.Popen(command, stdin=subprocess.PIPE, stdout=subprocess.PIPE) as chromium:
            deadline = threading.Timer(180, chromium.kill)
            deadline.start()
            try:
                yield Tab(chromium, f"http://127.0.0.1:{server.server_port}/")
            finally:
                deadline.cancel()
                chromium.terminate()


def close_up(tab):
    tab.slide(focal_length=176, walk=0)  # 200 mm, from 1.1 m
    tab.resize(1240)
    [color] = tab.middles("#picture .photo")
    if color != MABELS_CHIN:
        yield f"In a close-up, Mabel's chin is {color}."


def is_her_face(color):
    """From afar, one pixel mixes her chin with her lips. Both are redder than anything behind her."""
    return color[0] >= MABELS_LIPS[0]


def range_of_the_camera(tab):
    for focal_length, walk, opening, sensor in itertools.product([26, 76, 176], [0, 4, 59], [0, 24], [0, 2]):
        notches = dict(focal_length=focal_length, walk=walk, opening=opening, sensor=sensor)
        tab.resize(1280)
        tab.slide(**notches)
        tab.resize(1240)  # This has Chromium put the picture together afresh.
        [color] = tab.middles("#picture .photo")
        if not is_her_face(color):
            yield f"At the notches {notches}, Mabel's face is {color}."


def all_sayings_at_once(tab):
    tab.run("for (const button of document.querySelectorAll('.choices :first-child')) button.click()")
    tab.resize(1440, 9000)
    colors = tab.middles(".pair .photo")
    assert len(colors) == 12
    for number, color in enumerate(colors, 1):
        if not is_her_face(color):
            yield f"In picture {number} of the sayings, Mabel's face is {color}."


def link_that_cannot_be_copied(tab):
    tab.run("""
        navigator.clipboard.writeText = () => Promise.reject(new DOMException('', 'NotAllowedError'))
        document.execCommand = () => false
    """)
    for button in ["Keep as A", "Keep as B", "Copy link"]:
        tab.press(button)
    notice = tab.run("return document.querySelector('.address p').textContent")
    if notice != "This browser wouldn't copy the link, so copy it from here:":
        yield f"When copying is refused, the page says {notice!r}."

    tab.run("location.href = document.querySelector('.address textarea').value")
    tab.resize(1440, 9000)
    colors = tab.middles("#shared-pair .photo, #own-pair .photo")
    if len(colors) != 4 or not all(map(is_her_face, colors)):
        yield f"In the shared pair and her own, Mabel's faces are {colors}."


def drag_with_each_button(tab):
    """The tree is at 128 of the garden's 900 units, and a meter is 56."""
    tab.resize(1280, 720)
    left, top, width = tab.run("""
        const { x, y, width } = document.querySelector('#garden').getBoundingClientRect()
        return [x, y, width]
    """)
    for button, expected in [("right", "9 m"), ("left", "8 m")]:
        for step, x in [("mousePressed", 128), ("mouseMoved", 184), ("mouseReleased", 184)]:
            point = dict(x=left + x * width / 900, y=top + 150 * width / 900)
            tab.call("Input.dispatchMouseEvent", type=step, button=button, clickCount=1, **point)
        tree = tab.run("""
            await new Promise(requestAnimationFrame)
            return document.querySelector('[aria-label="Move the tree"]').ariaValueText
        """)
        if tree != expected:
            yield f"After a drag with the {button} button, the tree is at {tree}."


def stands_out(color, behind):
    """Whether two colors have the contrast that WCAG asks of a drawing, which is 3 to 1."""
    def luminance(rgb):
        linear = [c / 255 / 12.92 if c <= 10 else ((c / 255 + 0.055) / 1.055) ** 2.4 for c in rgb]
        return 0.2126 * linear[0] + 0.7152 * linear[1] + 0.0722 * linear[2]

    darker, lighter = sorted([luminance(color), luminance(behind)])
    return lighter + 0.05 >= 3 * (darker + 0.05)


def rings_in_forced_colors(tab):
    def gauges(visibility):
        tab.run(f"for (const ring of document.querySelectorAll('.ring')) ring.style.visibility = '{visibility}'")
        return tab.look(".readout svg", "x, y, width, height")

    for theme in ["light", "dark"]:
        tab.force_colors(theme)
        for name, drawn, bare in zip(["tree", "subject", "flower"], gauges("visible"), gauges("hidden"), strict=True):
            count = sum(map(stands_out, drawn, bare))
            if count < 15:  # That's about half the length of its dashes.
                yield f"In {theme} forced colors, {count} pixels of the {name}'s ring stand out."


def lines_in_forced_colors(tab):
    """Forced colors replace the page's background, and leave a drawing's colors. So a drawing needs
    either a background of its own, or lines that follow the theme."""
    for button in ["Keep as A", "Keep as B", "True"]:
        tab.press(button)
    for theme in ["light", "dark"]:
        tab.force_colors(theme)
        lines = tab.run("""
            const numbers = color => color.match(/[0-9.]+/g).map(Number)
            const behind = element => {
                const [r, g, b, opacity] = numbers(getComputedStyle(element).backgroundColor)
                return opacity === 0 ? behind(element.parentElement) : [r, g, b]
            }
            return [...document.querySelectorAll('svg:not(.artwork)')]
                .filter(svg => getComputedStyle(svg).background.startsWith('rgba(0, 0, 0, 0) none'))
                .flatMap(svg => [...svg.querySelectorAll('*')])
                .map(shape => [shape, getComputedStyle(shape).stroke])
                .filter(([_, stroke]) => stroke != 'none')
                .map(([shape, stroke]) => [shape.classList[0] ?? shape.tagName, numbers(stroke), behind(shape)])
        """)
        assert "ring" in [name for name, _, _ in lines]
        if faint := {name for name, color, behind in lines if not stands_out(color, behind)}:
            yield f"In {theme} forced colors, these lines are too faint: {', '.join(sorted(faint))}."


faults = []
for check in [
    close_up, range_of_the_camera, all_sayings_at_once, link_that_cannot_be_copied,
    drag_with_each_button, rings_in_forced_colors, lines_in_forced_colors,
]:
    with open_tab() as tab:
        faults += check(tab)
sys.exit("\n".join(faults) or None)
