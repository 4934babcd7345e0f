#!/usr/bin/env python3
"""A won layout is touched up by mouse, in windows whose scrollbars take up room."""
import sys

sys.dont_write_bytecode = True
from chromium import Chromium

STAGE = "document.querySelector('#stage').getBoundingClientRect().toJSON()"


def touch_up(window):
    stage = window.read(STAGE)
    scale = stage["width"] / 26
    x, y = round(stage["x"] + (13 - 9.8) * scale), round(stage["y"] + (14.1 - 2.2) * scale)
    pixels = round(0.2 * scale)

    window.mouse("mousePressed", x, y)
    for right in range(pixels + 1):
        window.mouse("mouseMoved", x + right, y)
        assert window.read(STAGE) == stage, "the stage moved"
    window.mouse("mouseReleased", x + pixels, y)
    assert (window.value("Meters right"), window.value("Meters up")) == ("-9.6", "2.4")
    assert window.stars("Own Act") == "3 stars"


with Chromium() as chromium:
    window = chromium.first_window(1366, 400)
    assert window.read("document.documentElement.clientWidth") < 1366, "scrollbars take no room"
    for height in [740, 660, 680, 800]:
        for asks_olga in [True, False]:
            print(f"At 1366×{height}, {'with' if asks_olga else 'without'} Ask Olga", flush=True)
            window = chromium.first_window(1366, height)
            window.win()
            if asks_olga:
                window.run("click('Ask Olga')", "")
            touch_up(window)

    # A menu can swallow the button's release, and the page then sees the mouse move without it.
    stage = window.read(STAGE)
    x, y = stage["x"] + stage["width"] * 3.4 / 26, stage["y"] + stage["width"] * 11.9 / 26
    for kind, button in [("mousePressed", "left"), ("mouseMoved", "left"), ("mouseMoved", "none")]:
        window.mouse(kind, x, y, button)
        assert window.read("!!document.querySelector('.pinned')") == (button == "left")
