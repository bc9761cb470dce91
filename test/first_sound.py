#!/usr/bin/env python3
"""Listens for the first sound of a visit, which a browser allows only after some kinds of input."""
from chromium import saved
from chromium.listening import LISTENER, MUTE
from chromium.tab import Tab, open_tab

# Coming back to an evening that's won, a player can begin with any control that makes a sound.
WON_EVENING = saved.diary({1: ["4 10 8", "4 10 8--"]})

# Enter on the ladder sends the call, and a tap or a click there adds a note.
CONTROLS = [".pad", "#ladder", ".bar", ".row .primary", ".answers .tile", ".hidden-phrase"]


def is_heard(press, control):
    with open_tab("/", LISTENER + WON_EVENING) as tab:
        assert not tab.evaluate("navigator.userActivation.hasBeenActive"), "sound is allowed already"
        press(tab, control)
        return tab.becomes_true("loudest > 0.05")


def check_opening_muted():
    with open_tab("/", LISTENER + WON_EVENING) as tab:
        tab.click(MUTE)
        tab.reload()
        for control in CONTROLS:
            tab.click(control)
        assert not tab.becomes_true("loudest > 0", seconds=2), "a page that opens muted makes a sound"
        tab.click(MUTE)
        tab.click(".hidden-phrase")
        assert tab.becomes_true("loudest > 0.05"), "a page that opens muted can't be unmuted"
        tab.reload()
        tab.click(".pad")
        assert tab.becomes_true("loudest > 0.05"), "a reload mutes the page again"


check_opening_muted()
silent = [
    f"{press.__name__} on {control}"
    for press in (Tab.tap, Tab.click, Tab.enter)
    for control in CONTROLS
    # A single note can't take the focus.
    if (press, control) != (Tab.enter, ".bar") and not is_heard(press, control)
]
assert not silent, f"these make no sound when they come first: {silent}"
