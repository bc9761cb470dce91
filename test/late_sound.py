#!/usr/bin/env python3
"""Has the browser stop the sound while a horn is playing, and listens for what's left of it.

This is apart from leaving.py so that each takes under a minute.
"""
import time

from chromium import saved
from chromium.listening import LISTENER, SEND, leave_and_come_back, plays_on
from chromium.tab import open_tab


def go_back(tab):
    leave_and_come_back(tab, 1)


def freeze(tab):
    """A browser does this to a tab that's out of sight."""
    tab.evaluate("document.addEventListener('resume', () => forget())")
    tab.command("Page.setWebLifecycleState", state="frozen")
    time.sleep(1)
    tab.command("Page.setWebLifecycleState", state="active")


def interrupt(tab):
    """A phone does this as it rings. Chromium can't be asked to, so this acts it out."""
    tab.evaluate("""(async () => {
      Object.defineProperty(audio, "state", { value: "interrupted", configurable: true });
      await audio.suspend();
      await new Promise(resolve => setTimeout(resolve, 1000));
      delete audio.state;
      forget();
      if (audio.state != "closed") await audio.resume();
    })()""")


def blow_call(tab):
    tab.click(SEND)


def replay_answer(tab):
    tab.click(SEND)
    tab.click(".skip")
    tab.click(".alp-odile .tile")


def is_left_over(begin, stop):
    """Whatever stops the sound, and not the picture, none of it may be heard late."""
    with open_tab("/?evening=17", LISTENER + saved.ladder(17, "4 10 8")) as tab:
        begin(tab)
        assert tab.becomes_true("loudest > 0.05"), "nothing sounds"
        stop(tab)
        is_heard = plays_on(tab)
        tab.enter(".pad")
        assert tab.becomes_true("loudest > 0.05"), f"there's no more sound after {stop.__name__}"
        return is_heard


late = [
    f"{begin.__name__}, then {stop.__name__}"
    for begin in (blow_call, replay_answer)
    for stop in (go_back, freeze, interrupt)
    if is_left_over(begin, stop)
]
assert not late, f"these leave a sound to be heard late: {late}"
