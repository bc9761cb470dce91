"""Listens to the built page as it plays."""
import time

SILENCE = 0.001
SEND = ".row .primary:enabled"
MUTE = '[aria-label="Mute"]'

# A preamble that notes the loudest sample to have reached the speakers, and when each tone is due.
# After forget(), only later samples count.
LISTENER = """
  window.loudest = 0;
  window.due = [];
  const connect = AudioNode.prototype.connect;
  AudioNode.prototype.connect = function (target, ...rest) {
    if (target instanceof AudioDestinationNode) {
      const ear = connect.call(this, new AnalyserNode(this.context, { fftSize: 32768 }));
      const samples = new Float32Array(ear.fftSize);
      let since = 0, heardUntil = 0;
      window.forget = () => { loudest = 0; since = ear.context.currentTime + 0.05; };
      window.audio = this.context;
      setInterval(() => {
        if (ear.context.currentTime <= Math.max(since, heardUntil)) return;
        heardUntil = ear.context.currentTime;
        ear.getFloatTimeDomainData(samples);
        loudest = Math.max(loudest, ...samples.subarray(-Math.ceil((heardUntil - since) * ear.context.sampleRate)));
      }, 50);
    }
    return connect.call(this, target, ...rest);
  };
  const start = OscillatorNode.prototype.start;
  OscillatorNode.prototype.start = function (when) {
    due.push(when);
    start.call(this, when);
  };
"""


def leave_and_come_back(tab, seconds):
    history = tab.command("Page.getNavigationHistory")
    tab.evaluate("addEventListener('pageshow', () => { forget(); window.is_back = true; })")
    tab.navigate("Page.navigate", url=tab.evaluate("location.origin") + "/icon.svg")
    time.sleep(seconds)
    tab.navigate("Page.navigateToHistoryEntry", entryId=history["entries"][history["currentIndex"]]["id"])
    assert tab.becomes_true("window.is_back"), "the browser didn't keep the page, so nothing was tested"


def plays_on(tab):
    return tab.becomes_true(f"loudest > {SILENCE}", seconds=2)
