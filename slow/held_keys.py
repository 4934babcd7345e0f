#!/usr/bin/env python3
"""One window wins while a key is held in another, in real time. It takes about six minutes.

    stet build && SITE=site/tmp/site slow/held_keys.py
"""
import os
import random
import sys
import time

sys.dont_write_bytecode = True
sys.path.insert(0, os.path.join(os.path.dirname(__file__), "..", "test"))
from chromium import CTRL_Z, LEFT, Chromium, Window

REHEARSAL = {"Vera": 86, "Pip": 103, "Ada": 264, "Tito": 221, "Dot": 67, "Bruno": 224}


def try_once(chromium, act, key):
    winner = chromium.first_window()
    other = Window(chromium)
    if act == "Own Act":
        winner.set_up_win()
    else:
        winner.run(*(f"""enter("{name}'s release", {mark})""" for name, mark in REHEARSAL.items()))
    other.run("click('Staircase')", """control("Vera's release").focus()""")
    if key is CTRL_Z:
        other.read("""for (let mark = 1; mark <= 100; mark++) enter("Vera's release", mark)""")
        other.read("""for (let mark = 101; mark <= 200; mark++) enter("Vera's release", mark)""")
    winner.run("click('Start the act')")

    if act == "Own Act":
        winner.read(f"setTimeout(() => click('Skip to the result'), {random.uniform(300, 400)})")
    else:
        winner.wait_until("document.body.innerText.includes('Dot is in flight')")
    repeats = 0
    while repeats < 20 or winner.read("!!control('Skip to the result')"):
        other.repeat_key(key)
        repeats += 1
        time.sleep(1 / 30)
    other.release_key(key)
    time.sleep(1)

    mark = str((200 if key is CTRL_Z else 225) - repeats)
    assert other.value("Vera's release") == mark, "a step was lost"
    for is_reloaded in [False, True]:
        for window in [winner, other]:
            if is_reloaded:
                window.reload()
            assert window.stars(act) == "3 stars", "the win was lost"
            assert window.read("!document.querySelector('[role=alert]')")
            window.run("click('Staircase')")
            assert window.value("Vera's release") == mark
            window.run(f"click({act!r})")
            assert not window.read("control('Share')?.disabled")


with Chromium() as chromium:
    for act, key, tries in [("Own Act", LEFT, 40), ("Own Act", CTRL_Z, 20), ("Rehearsal", CTRL_Z, 5)]:
        for _ in range(tries):
            try_once(chromium, act, key)
        print(f"{act}, with {key['key']} held: all {tries} tries kept everything", flush=True)
