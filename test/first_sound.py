#!/usr/bin/env python3
"""Listens for the first sound of a visit, which a browser allows only after some kinds of input."""
from chromium.tab import Tab, open_tab

# Notes the loudest sample that has reached the speakers.
LISTENER = """
  window.loudest = 0;
  const connect = AudioNode.prototype.connect;
  AudioNode.prototype.connect = function (target, ...rest) {
    if (target instanceof AudioDestinationNode) {
      const ear = connect.call(this, new AnalyserNode(this.context, { fftSize: 32768 }));
      const samples = new Float32Array(ear.fftSize);
      setInterval(() => {
        ear.getFloatTimeDomainData(samples);
        loudest = Math.max(loudest, ...samples);
      }, 100);
    }
    return connect.call(this, target, ...rest);
  };
"""


def check_heard(press, target):
    with open_tab("/", LISTENER) as tab:
        assert not tab.evaluate("navigator.userActivation.hasBeenActive"), "sound is allowed already"
        press(tab, target)
        assert tab.becomes_true("loudest > 0.05"), f"a first {press.__name__} on {target} makes no sound"


check_heard(Tab.tap, ".pad")
