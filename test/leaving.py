#!/usr/bin/env python3
"""Leaves the page in the middle of a call, comes Back, and looks and listens.

This follows one call through to the next, while late_sound.py tries every way that sound can stop.
They play in real time, and are two scripts so that each takes under a minute.
"""
import time

from chromium import saved
from chromium.listening import LISTENER, SEND, leave_and_come_back, plays_on
from chromium.tab import open_tab


def check_next_call_keeps_time(tab):
    tab.evaluate("due = []")
    tab.click(SEND)
    assert tab.becomes_true("document.querySelector('.alp-vreni .bubble')"), "Vreni doesn't answer"
    # Her first note comes after the player's three.
    lag = tab.evaluate("due[3] - audio.currentTime")
    assert abs(lag) < 1, f"the next call's sound is {lag:.1f} s behind its picture"
    assert tab.becomes_true("loudest > 0.05"), "the next call can't be heard"


def check_back(seconds_away):
    with open_tab("/?evening=17", LISTENER + saved.ladder(17, "4 10 8")) as tab:
        tab.click(SEND)
        assert tab.becomes_true("loudest > 0.05"), "the call doesn't begin"
        time.sleep(2)
        leave_and_come_back(tab, seconds_away)
        assert not plays_on(tab), f"a horn plays on after {seconds_away} s away"
        shown = [len(tab.texts(part)) for part in (".peak.lit", ".answers .tile", ".skip", SEND)]
        assert shown == [2, 5, 0, 1], f"the call isn't over after {seconds_away} s away: {shown}"
        check_next_call_keeps_time(tab)


check_back(3)
check_back(22)
