#!/usr/bin/env python3
"""One window saves just after another has, and before it can hear of that."""
import sys
import time

sys.dont_write_bytecode = True
from chromium import Chromium, Window


def win_during(chromium, change, mark, closing=None):
    winner = chromium.first_window()
    other = Window(chromium)
    winner.set_up_win()
    other.run("click('Staircase')", """enter("Vera's release", 100)""")
    winner.run("click('Start the act')")

    def win():
        winner.run("click('Skip to the result')")
        if closing == "winner":
            winner.close()

    other.run_unaware(change, meanwhile=win)
    if closing == "other":
        other.close()
    time.sleep(1)

    left_open = {None: [winner, other], "winner": [other], "other": [winner]}[closing]
    for window in left_open + [Window(chromium)]:
        window.wait_until("control('Own Act').querySelectorAll('.earned').length == 3", seconds=10)
        window.run("click('Staircase')")
        assert window.value("Vera's release") == mark, (change, closing)
        assert window.read("!document.querySelector('[role=alert]')"), (change, closing)
        window.run("click('Own Act')")
        assert window.read("!control('Share').disabled"), (change, closing)


with Chromium() as chromium:
    win_during(chromium, "click('Undo')", "225")
    for closing in [None, "winner", "other"]:
        win_during(chromium, """enter("Vera's release", 99)""", "99", closing)
