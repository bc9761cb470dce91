#!/usr/bin/env python3
"""Presses the ladder with each of a mouse's buttons, since a page test has no middle one."""
from chromium import saved
from chromium.tab import open_tab

NOTES = "[...document.querySelectorAll('.bar')].map(it => it.ariaLabel).join(' ')"


def press_around(tab, button):
    """Presses rung 10 in the first beat and in the seventh, and then pad 9."""
    for beat in (0.5, 6.5):
        tab.click(".roll", across=beat / 12, down=2.5 / 9, button=button)
    tab.click('[aria-label="Blow harmonic 9"]', button=button)


with open_tab("/?evening=17", saved.ladder(17, "4 6 8")) as tab:
    for button in ("right", "middle"):
        press_around(tab, button)
        assert tab.evaluate(NOTES) == "4 6 8", f"the {button} button changes the ladder"

    press_around(tab, "left")
    pitches = tab.texts(".bar")
    assert pitches == ["10", "6", "8", "10", "9"], f"the presses missed their spots: {pitches}"
