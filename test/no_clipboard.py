#!/usr/bin/env python3
"""Share shows its link even in a browser that doesn't let the page write to the clipboard."""
import base64
import sys

sys.dont_write_bytecode = True
from chromium import Chromium

# This is spelled out, since links that have been sent must go on working.
PARCEL = (
    b'{"spots":[{"x":-98,"y":24},{"x":-67,"y":17},{"x":-25,"y":10},'
    b'{"x":25,"y":10},{"x":50,"y":17},{"x":75,"y":24}],'
    b'"soloist":"piccolo","gold_cushion":0,"chalk":100,"plan":{'
    b'"seating":{"musicians":["piccolo","trumpet","tuba","drum","accordion","fiddle"]},'
    b'"order":{"musicians":["fiddle","piccolo","accordion","trumpet","drum","tuba"]},'
    b'"spin":20,"marks":[135,225,120,67,235,345]}}'
)

with Chromium() as chromium:
    link = f"{chromium.address}#act={base64.urlsafe_b64encode(PARCEL).decode().rstrip('=')}"
    for setting, label in [("granted", "Link copied"), ("denied", "Copy this link")]:
        window = chromium.first_window()
        chromium.call(
            "Browser.setPermission", browserContextId=chromium.context,
            permission={"name": "clipboard-write"}, setting=setting,
        )
        window.win()
        window.press("Share")
        window.wait_until("!!document.querySelector('#link')")
        assert window.value(label) == link
        messages = window.read("[...document.querySelectorAll('[role=alert], [role=status]')].map(it => it.innerText)")
        assert [text.strip() for text in messages if text.strip()] == [label], messages
