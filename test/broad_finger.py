#!/usr/bin/env python3
"""Taps with a fingertip of a real size, which a browser hands to controls that are farther away."""
import time

from chromium import saved
from chromium.tab import open_tab

BEGUN_EVENING = saved.diary({17: ["4 10 8"]}) + saved.guess(17, "vreni", "bowl")
FINGERTIP = 16
DOUBLE_TAP_SECONDS = 0.5
NOTES_AND_HINT = "[...document.querySelectorAll('.bar, .alp-vreni .hint')].map(it => it.textContent)"

with open_tab("/?evening=17", BEGUN_EVENING) as tab:
    tab.command("Emulation.setDeviceMetricsOverride", width=390, height=1000, deviceScaleFactor=1, mobile=True)
    tab.command("Emulation.setTouchEmulationEnabled", enabled=True)
    tab.reload()
    for words in (".panel h2", ".breath", ".progress", ".alp-vreni .check"):
        for across in (0.5, 0.95):
            for down in (0.1, 0.9):
                tab.tap(words, across, down, radius=FINGERTIP)
                time.sleep(DOUBLE_TAP_SECONDS)
        assert tab.evaluate(NOTES_AND_HINT) == ["4", "10", "8", "Hint"], f"a tap on {words} pressed something"

    tab.tap(".roll", across=0.02, radius=FINGERTIP)
    time.sleep(DOUBLE_TAP_SECONDS)
    tab.tap(".alp-vreni .hint", radius=FINGERTIP)
    assert tab.becomes_true(f"{NOTES_AND_HINT}.join() == '8,10,8,Reveal'"), "a well-aimed tap was lost"
