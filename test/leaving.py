#!/usr/bin/env python3
"""Leaves the page while a horn is sounding, comes back, and listens."""
import time

from chromium.tab import open_tab

SILENCE = 0.001
SEND = ".row .primary:enabled"

# Notes the loudest new sample that has reached the speakers, and when each tone is due.
LISTENER = """
  const call = [4, 10, 8].map(harmonic => ({ harmonic, beats: 1 }));
  localStorage["alphorn-drafts"] = JSON.stringify([[17, { notes: call, cursor: 0 }]]);
  window.loudest = 0;
  window.due = [];
  const connect = AudioNode.prototype.connect;
  AudioNode.prototype.connect = function (target, ...rest) {
    if (target instanceof AudioDestinationNode) {
      const ear = connect.call(this, new AnalyserNode(this.context));
      const samples = new Float32Array(ear.fftSize);
      let heardUntil = 0;
      window.forget = () => { loudest = 0; heardUntil = ear.context.currentTime + 0.1; };
      window.audio = this.context;
      setInterval(() => {
        if (ear.context.currentTime <= heardUntil) return;
        heardUntil = ear.context.currentTime;
        ear.getFloatTimeDomainData(samples);
        loudest = Math.max(loudest, ...samples);
      }, 20);
    }
    return connect.call(this, target, ...rest);
  };
  const start = OscillatorNode.prototype.start;
  OscillatorNode.prototype.start = function (when) {
    due.push(when);
    start.call(this, when);
  };
"""


def count(tab, selector):
    return tab.evaluate(f"document.querySelectorAll('{selector}').length")


def leave_and_come_back(tab, seconds):
    history = tab.command("Page.getNavigationHistory")
    tab.evaluate("addEventListener('pageshow', () => { forget(); window.is_back = true; })")
    tab.navigate("Page.navigate", url=tab.evaluate("location.origin") + "/icon.svg")
    time.sleep(seconds)
    tab.navigate("Page.navigateToHistoryEntry", entryId=history["entries"][history["currentIndex"]]["id"])
    assert tab.becomes_true("window.is_back"), "the browser didn't keep the page, so nothing was tested"


def check_silence(tab, what):
    assert not tab.becomes_true(f"loudest > {SILENCE}", seconds=3), f"a horn plays on after {what}"


def check_next_call_keeps_time(tab):
    tab.evaluate("due = []")
    tab.click(SEND)
    assert tab.becomes_true("document.querySelector('.alp-vreni .bubble')"), "Vreni doesn't answer"
    # Her first note comes after the player's three.
    lag = tab.evaluate("due[3] - audio.currentTime")
    assert abs(lag) < 1, f"the next call's sound is {lag:.1f} s behind its picture"
    assert tab.becomes_true("loudest > 0.05"), "the next call can't be heard"


def check_back(seconds_away):
    with open_tab("/?evening=17", LISTENER) as tab:
        tab.click(SEND)
        assert tab.becomes_true("loudest > 0.05"), "the call doesn't begin"
        time.sleep(2)
        leave_and_come_back(tab, seconds_away)
        check_silence(tab, f"{seconds_away} s away")
        shown = [count(tab, part) for part in (".peak.lit", ".answers .tile", ".skip", SEND)]
        assert shown == [2, 5, 0, 1], f"the call isn't over after {seconds_away} s away: {shown}"
        check_next_call_keeps_time(tab)


check_back(3)
check_back(22)
