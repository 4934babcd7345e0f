#!/usr/bin/env python3
"""A finger that lands on a slider to stop the page's glide changes nothing."""
import os
import sys
import time

sys.dont_write_bytecode = True
from chromium import Chromium


def touch(window, kind, *points):
    points = [{"x": x, "y": y} for x, y in points]
    return window.chromium.send("Input.dispatchTouchEvent", window.session, type=kind, touchPoints=points)


def tap(window):
    for step in [("touchStart", (100, 600)), ("touchEnd",)]:
        window.chromium.answer(touch(window, *step))
    time.sleep(1)


def catches_glide(chromium):
    window = chromium.first_window(390, 800)
    window.call("Emulation.setTouchEmulationEnabled", enabled=True)

    # The slider is made so tall that it's under the finger however far the page has gone.
    window.run("""
      control('Starting spin').style.height = '5000px'
      addEventListener('touchstart', it => window.was_gliding = !it.cancelable, { passive: false })
    """)
    window.chromium.answer(touch(window, "touchStart", (4, 750)))
    for step in range(1, 7):
        touch(window, "touchMove", (4, 750 - 30 * step))
        time.sleep(0.012)
    window.chromium.answer(touch(window, "touchEnd"))
    time.sleep(0.1)
    tap(window)
    if not window.read("was_gliding"):
        return False
    assert window.value("Starting spin") == "20" and window.read("control('Undo').disabled")
    tap(window)
    assert window.value("Starting spin") == "17"
    return True


with Chromium() as chromium:
    if not any(catches_glide(chromium) for _ in range(10)):
        with open(os.environ["SKIP_FILE"], "w") as reason:
            reason.write("This machine was too slow to flick the page.")
