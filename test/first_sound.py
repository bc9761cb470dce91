#!/usr/bin/env python3
"""Listens for the first sound of a visit, which a browser allows only after some kinds of input."""
from chromium.tab import Tab, open_tab

# Notes the loudest sample that has reached the speakers.
LISTENER = """
  window.loudest = 0;
  const connect = AudioNode.prototype.connect;
  AudioNode.prototype.connect = function (target, ...rest) {
    if (target instanceof AudioDestinationNode) {
      const ear = connect.call(this, new AnalyserNode(this.context, { fftSize: 32768 }));
      const samples = new Float32Array(ear.fftSize);
      setInterval(() => {
        ear.getFloatTimeDomainData(samples);
        loudest = Math.max(loudest, ...samples);
      }, 100);
    }
    return connect.call(this, target, ...rest);
  };
"""

# Coming back to an evening that's won, a player can begin with any control that makes a sound.
WON_EVENING = """
  const call = last => [[4, 1], [10, 1], [8, last]].map(([harmonic, beats]) => ({ harmonic, beats }));
  localStorage.alphorn = JSON.stringify({ sittings: [[1, { calls: [call(1), call(3)] }]] });
"""

# Enter on the ladder sends the call, and a tap or a click there adds a note.
CONTROLS = [".pad", "#ladder", ".bar", ".row .primary", ".answers .tile", ".hidden-phrase"]
MUTE = '[aria-label="Mute"]'


def is_heard(press, control):
    with open_tab("/", LISTENER + WON_EVENING) as tab:
        assert not tab.evaluate("navigator.userActivation.hasBeenActive"), "sound is allowed already"
        press(tab, control)
        return tab.becomes_true("loudest > 0.05")


def check_opening_muted():
    with open_tab("/", LISTENER + WON_EVENING) as tab:
        tab.click(MUTE)
        tab.reload()
        for control in CONTROLS:
            tab.click(control)
        assert not tab.becomes_true("loudest > 0", seconds=2), "a page that opens muted makes a sound"
        tab.click(MUTE)
        tab.click(".hidden-phrase")
        assert tab.becomes_true("loudest > 0.05"), "a page that opens muted can't be unmuted"
        tab.reload()
        tab.click(".pad")
        assert tab.becomes_true("loudest > 0.05"), "a reload mutes the page again"


check_opening_muted()
silent = [
    f"{press.__name__} on {control}"
    for press in (Tab.tap, Tab.click, Tab.enter)
    for control in CONTROLS
    # A single note can't take the focus.
    if (press, control) != (Tab.enter, ".bar") and not is_heard(press, control)
]
assert not silent, f"these make no sound when they come first: {silent}"
