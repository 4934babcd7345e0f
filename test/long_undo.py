#!/usr/bin/env python3
"""Undo reaches the first step, and Redo the last, after a thousand nudges.

It's a script since a page test would wait for each of its three thousand steps to be drawn.
"""
import sys

sys.dont_write_bytecode = True
from chromium import LEFT, RIGHT, Chromium

PLAN = "[...document.querySelectorAll('.seat b, output, .who')].map(it => it.textContent).join()"


def plans_until_disabled(window, button):
    return window.read(f"""(async () => {{
      const plans = []
      while (!control({button!r}).disabled) {{
        await click({button!r})
        plans.push({PLAN})
      }}
      return plans
    }})()""")


with Chromium() as chromium:
    window = chromium.first_window()
    opening = window.read(PLAN)
    window.run("enter('Starting spin', 16)")
    own = window.read(PLAN)
    window.run("click('Ask Olga')", """control("Vera's release").focus()""")
    advised = window.read(PLAN)
    assert "20 rpm" in opening and "16 rpm" in own and "14 rpm" in advised and "Vera225°" in advised
    for key in [RIGHT, LEFT] * 5:
        for _ in range(100):
            window.repeat_key(key)
        window.release_key(key)

    undone = plans_until_disabled(window, "Undo")
    assert len(undone) == 1002 and undone[-2:] == [own, opening], (len(undone), undone[-1])
    assert plans_until_disabled(window, "Redo") == undone[-2::-1] + [advised]
