"""Listens to the built page as it plays, on an evening whose ladder has 4 10 8."""
import time

SILENCE = 0.001
SEND = ".row .primary:enabled"

# Notes the loudest new sample that has reached the speakers, and when each tone is due.
LISTENER = """
  const call = [4, 10, 8].map(harmonic => ({ harmonic, beats: 1 }));
  localStorage["alphorn-drafts"] = JSON.stringify([[17, { notes: call, cursor: 0 }]]);
  window.loudest = 0;
  window.due = [];
  const connect = AudioNode.prototype.connect;
  AudioNode.prototype.connect = function (target, ...rest) {
    if (target instanceof AudioDestinationNode) {
      const ear = connect.call(this, new AnalyserNode(this.context));
      const samples = new Float32Array(ear.fftSize);
      let heardUntil = 0;
      window.forget = () => { loudest = 0; heardUntil = ear.context.currentTime + 0.1; };
      window.audio = this.context;
      setInterval(() => {
        if (ear.context.currentTime <= heardUntil) return;
        heardUntil = ear.context.currentTime;
        ear.getFloatTimeDomainData(samples);
        loudest = Math.max(loudest, ...samples);
      }, 20);
    }
    return connect.call(this, target, ...rest);
  };
  const start = OscillatorNode.prototype.start;
  OscillatorNode.prototype.start = function (when) {
    due.push(when);
    start.call(this, when);
  };
"""


def leave_and_come_back(tab, seconds):
    history = tab.command("Page.getNavigationHistory")
    tab.evaluate("addEventListener('pageshow', () => { forget(); window.is_back = true; })")
    tab.navigate("Page.navigate", url=tab.evaluate("location.origin") + "/icon.svg")
    time.sleep(seconds)
    tab.navigate("Page.navigateToHistoryEntry", entryId=history["entries"][history["currentIndex"]]["id"])
    assert tab.becomes_true("window.is_back"), "the browser didn't keep the page, so nothing was tested"


def plays_on(tab):
    return tab.becomes_true(f"loudest > {SILENCE}", seconds=2)
