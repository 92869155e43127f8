#!/usr/bin/env python3
# Has Chromium print the picture, and reads from the PDF where on the paper it landed.
import base64, json, os, re, shutil, signal, subprocess, sys, zlib

PAPERS = {"Letter": (8.5, 11), "A4": (8.27, 11.69), "A3": (11.69, 16.54)}  # In inches.
MARGIN = 29  # In points. Chromium leaves about a centimeter.

# A picture of the usual height, and then the shortest picture and the tallest in the first 20,000.
SEEDS = [8, 11595, 4051]


class Chromium:
    """One headless tab, driven over the DevTools pipe."""

    def __init__(self):
        self.process = subprocess.Popen(
            "exec chromium --headless --no-sandbox --user-data-dir=profile --remote-debugging-pipe"
            " 3<&0 4>&1 < /dev/null > /dev/null 2>&1",
            shell=True, stdin=subprocess.PIPE, stdout=subprocess.PIPE)
        self.unread, self.session = b"", {}
        tab = self.call("Target.createTarget", url="about:blank")
        self.session = self.call("Target.attachToTarget", flatten=True, **tab)

    def call(self, method, **params):
        request = {"id": 1, "method": method, "params": params, **self.session}
        self.process.stdin.write(json.dumps(request).encode() + b"\0")
        self.process.stdin.flush()
        while True:
            while b"\0" not in self.unread:
                self.unread += self.process.stdout.read1(1 << 20) or sys.exit("Chromium has gone")
            message, self.unread = self.unread.split(b"\0", 1)
            reply = json.loads(message)
            if "id" in reply:
                return reply["result"]

    def evaluate(self, expression):
        reply = self.call("Runtime.evaluate", expression=expression, returnByValue=True)
        return reply["result"].get("value")

    def open(self, path):
        self.call("Page.navigate", url="file://" + os.path.abspath(path))
        while not self.evaluate(f"location.href.endsWith('/{path}') && document.readyState == 'complete'"):
            pass

    def print(self, **settings):
        return base64.b64decode(self.call("Page.printToPDF", **settings)["data"])

    def close(self):
        self.process.stdin.close()  # It quits when its pipe does.
        self.process.wait()


def placed(pdf, width, height):
    """The picture's box and the box that the page is cut to, in points, and the paper's size."""
    [page] = re.findall(rb"<</Type /Page\b.*?endobj", pdf, re.S)
    paper = [float(n) for n in re.search(rb"/MediaBox \[0 0 (\S+) (\S+)\]", page).groups()]
    contents = re.search(rb"/Contents (\d+) 0 R", page)[1]
    stream = re.search(rb"\n" + contents + rb" 0 obj.*?stream\n(.*)", pdf, re.S)[1]
    saved, clip = [], None
    scale_x, scale_y, x, y = 1, 1, 0, 0
    for line in zlib.decompressobj().decompress(stream).decode().splitlines():
        *operands, operator = line.split()
        if operator == "q":
            saved.append((scale_x, scale_y, x, y))
        elif operator == "Q":
            scale_x, scale_y, x, y = saved.pop()
        elif operator == "cm":
            a, _, _, d, e, f = map(float, operands)
            scale_x, scale_y, x, y = scale_x * a, scale_y * d, x + scale_x * e, y + scale_y * f
        elif operator == "re":
            left, top, w, h = map(float, operands)
            box = (x + scale_x * left, y + scale_y * (top + h), x + scale_x * (left + w), y + scale_y * top)
            if (w, h) == (width, height):
                return box, clip, paper
        elif line == "W* n":
            clip = box
    sys.exit("the picture's background isn't on the page")


def check_print(browser, name, width, height, **settings):
    pdf = browser.print(**settings)
    sheets = len(re.findall(rb"/Type /Page\b", pdf))
    assert sheets == 1, f"{name} takes {sheets} sheets"

    (left, bottom, right, top), clip, paper = placed(pdf, width, height)
    spare = [left - clip[0], bottom - clip[1], clip[2] - right, clip[3] - top]
    assert min(spare) > -0.01, f"{name} is cut off: {spare}"

    across, down = (right - left) / width, (top - bottom) / height
    assert abs(across / down - 1) < 0.001, f"{name} is out of proportion"
    fitting = min((paper[0] - 2 * MARGIN) / width, (paper[1] - 2 * MARGIN) / height)
    assert down >= fitting, f"{name} could be larger"
    if settings:
        assert (paper[0] > paper[1]) == settings["landscape"], f"{name} is the wrong way up"
        assert abs(min(paper) - 72 * settings["paperWidth"]) < 1, f"{name} is on other paper"


def check_seed(browser, seed):
    path = f"{seed}.svg"
    subprocess.run([os.environ["PROGRAM"], "--seed", str(seed), "--picture", path, "--out", "story.txt"], check=True)
    browser.open(path)

    # On screen it has its own size, whatever the window's.
    width, height = 1600, browser.evaluate("document.documentElement.viewBox.baseVal.height")
    shown = browser.evaluate("document.documentElement.getBoundingClientRect().toJSON()")
    assert (shown["width"], shown["height"]) == (width, height), f"seed {seed} is shown at {shown}"

    check_print(browser, f"seed {seed}", width, height)
    for paper, (short, long) in PAPERS.items():
        for landscape in [False, True]:
            # With preferCSSPageSize, a picture that insisted on its own paper would be caught.
            check_print(browser, f"seed {seed} on {paper}{', sideways,' * landscape}", width, height,
                        paperWidth=short, paperHeight=long, landscape=landscape, preferCSSPageSize=True)


if not shutil.which("chromium"):
    with open(os.environ["SKIP_FILE"], "w") as reason:
        reason.write("it needs Chromium")
    sys.exit()

signal.alarm(300)
browser = Chromium()
try:
    for seed in SEEDS:
        check_seed(browser, seed)
finally:
    browser.close()
