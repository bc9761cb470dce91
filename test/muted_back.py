#!/usr/bin/env python3
"""Leaves a muted page in the middle of a call, comes Back, and listens to the next call."""
import time

from chromium import saved
from chromium.listening import LISTENER, MUTE, SEND, leave_and_come_back
from chromium.tab import open_tab

VRENI_ALONE = "document.querySelector('.alp-vreni .bubble') && !document.querySelector('.alp-ueli .bubble')"

with open_tab("/?evening=17", LISTENER + saved.ladder(17, "4 10 8")) as tab:
    tab.click(MUTE)
    tab.click(SEND)
    time.sleep(2)
    leave_and_come_back(tab, 3)
    assert tab.evaluate(f"document.querySelector('{MUTE}').ariaPressed") == "true", "the button lost the mute"

    tab.click(".row .ghost:nth-child(2)")
    for harmonic in (12, 4, 8):
        tab.enter(f'[aria-label="Blow harmonic {harmonic}"]')
    assert tab.texts(".bar") == ["12", "4", "8"]
    tab.click(SEND)
    assert not tab.becomes_true("loudest > 0", seconds=2), "the page sounds after Back, though it's muted"

    tab.click(MUTE)
    assert tab.becomes_true(VRENI_ALONE), "Vreni doesn't answer"
    tab.evaluate("forget()")
    assert tab.becomes_true(f"loudest > 0.05 && {VRENI_ALONE}"), "Vreni's answer isn't heard"
