#!/usr/bin/env python3
"""Presses the ladder with each of a mouse's buttons, since a page test has no middle one."""
from chromium.tab import open_tab

NOTES = "[...document.querySelectorAll('.bar')].map(it => it.ariaLabel).join(' ')"


def press_around(tab, button):
    """Presses rung 10 in the first beat and in the seventh, and then pad 9."""
    roll = tab.box_of(".roll")
    rung = roll["y"] + roll["height"] * 2.5 / 9
    spots = [{"x": roll["x"] + roll["width"] * beat / 12, "y": rung} for beat in (0.5, 6.5)]
    for spot in spots + [tab.middle_of('[aria-label="Blow harmonic 9"]')]:
        for kind in ("mousePressed", "mouseReleased"):
            tab.command("Input.dispatchMouseEvent", type=kind, button=button, clickCount=1, **spot)


with open_tab("/?evening=17") as tab:
    for harmonic in (4, 6, 8):
        tab.enter(f'[aria-label="Blow harmonic {harmonic}"]')
    for button in ("right", "middle"):
        press_around(tab, button)
        assert tab.evaluate(NOTES) == "4 6 8", f"the {button} button changes the ladder"

    press_around(tab, "left")
    pitches = tab.evaluate("[...document.querySelectorAll('.bar')].map(it => it.textContent)")
    assert pitches == ["10", "6", "8", "10", "9"], f"the presses missed their spots: {pitches}"
