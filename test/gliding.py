#!/usr/bin/env python3
"""A finger that lands on a slider to stop the page's glide changes nothing."""
import os
import sys
import time

sys.dont_write_bytecode = True
from chromium import Chromium


def tap(window):
    window.touch("touchStart", (100, 600))
    window.touch("touchEnd")
    time.sleep(1)


def catches_glide(chromium):
    window = chromium.first_window(390, 800)
    window.call("Emulation.setTouchEmulationEnabled", enabled=True)

    # The slider is made so tall that it's under the finger however far the page has gone.
    window.run("""
      control('Starting spin').style.height = '5000px'
      addEventListener('touchstart', it => window.was_gliding = !it.cancelable, { passive: false })
    """)
    window.touch("touchStart", (4, 750))
    for step in range(1, 7):
        window.touch("touchMove", (4, 750 - 30 * step), waits=False)
        time.sleep(0.012)
    window.touch("touchEnd")
    time.sleep(0.1)
    tap(window)
    if not window.read("was_gliding"):
        return False
    assert window.value("Starting spin") == "20" and window.read("control('Undo').disabled")
    tap(window)
    assert window.value("Starting spin") == "17"
    return True


with Chromium() as chromium:
    if not any(catches_glide(chromium) for _ in range(10)):
        with open(os.environ["SKIP_FILE"], "w") as reason:
            reason.write("This machine was too slow to flick the page.")
