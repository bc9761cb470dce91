#!/usr/bin/env python3
"""Leaves the page or stops its sound while a horn is sounding, comes back, and listens."""
import time

from chromium.tab import open_tab

SILENCE = 0.001
SEND = ".row .primary:enabled"

# Notes the loudest new sample that has reached the speakers, and when each tone is due.
LISTENER = """
  const call = [4, 10, 8].map(harmonic => ({ harmonic, beats: 1 }));
  localStorage["alphorn-drafts"] = JSON.stringify([[17, { notes: call, cursor: 0 }]]);
  window.loudest = 0;
  window.due = [];
  const connect = AudioNode.prototype.connect;
  AudioNode.prototype.connect = function (target, ...rest) {
    if (target instanceof AudioDestinationNode) {
      const ear = connect.call(this, new AnalyserNode(this.context));
      const samples = new Float32Array(ear.fftSize);
      let heardUntil = 0;
      window.forget = () => { loudest = 0; heardUntil = ear.context.currentTime + 0.1; };
      window.audio = this.context;
      setInterval(() => {
        if (ear.context.currentTime <= heardUntil) return;
        heardUntil = ear.context.currentTime;
        ear.getFloatTimeDomainData(samples);
        loudest = Math.max(loudest, ...samples);
      }, 20);
    }
    return connect.call(this, target, ...rest);
  };
  const start = OscillatorNode.prototype.start;
  OscillatorNode.prototype.start = function (when) {
    due.push(when);
    start.call(this, when);
  };
"""


def count(tab, selector):
    return tab.evaluate(f"document.querySelectorAll('{selector}').length")


def leave_and_come_back(tab, seconds):
    history = tab.command("Page.getNavigationHistory")
    tab.evaluate("addEventListener('pageshow', () => { forget(); window.is_back = true; })")
    tab.navigate("Page.navigate", url=tab.evaluate("location.origin") + "/icon.svg")
    time.sleep(seconds)
    tab.navigate("Page.navigateToHistoryEntry", entryId=history["entries"][history["currentIndex"]]["id"])
    assert tab.becomes_true("window.is_back"), "the browser didn't keep the page, so nothing was tested"


def plays_on(tab):
    return tab.becomes_true(f"loudest > {SILENCE}", seconds=2)


def check_next_call_keeps_time(tab):
    tab.evaluate("due = []")
    tab.click(SEND)
    assert tab.becomes_true("document.querySelector('.alp-vreni .bubble')"), "Vreni doesn't answer"
    # Her first note comes after the player's three.
    lag = tab.evaluate("due[3] - audio.currentTime")
    assert abs(lag) < 1, f"the next call's sound is {lag:.1f} s behind its picture"
    assert tab.becomes_true("loudest > 0.05"), "the next call can't be heard"


def check_back(seconds_away):
    with open_tab("/?evening=17", LISTENER) as tab:
        tab.click(SEND)
        assert tab.becomes_true("loudest > 0.05"), "the call doesn't begin"
        time.sleep(2)
        leave_and_come_back(tab, seconds_away)
        assert not plays_on(tab), f"a horn plays on after {seconds_away} s away"
        shown = [count(tab, part) for part in (".peak.lit", ".answers .tile", ".skip", SEND)]
        assert shown == [2, 5, 0, 1], f"the call isn't over after {seconds_away} s away: {shown}"
        check_next_call_keeps_time(tab)


def go_back(tab):
    leave_and_come_back(tab, 1)


def freeze(tab):
    """A browser does this to a tab that's out of sight."""
    tab.evaluate("document.addEventListener('resume', () => forget())")
    tab.command("Page.setWebLifecycleState", state="frozen")
    time.sleep(1)
    tab.command("Page.setWebLifecycleState", state="active")


def interrupt(tab):
    """A phone does this as it rings. Chromium can't be asked to, so this acts it out."""
    tab.evaluate("""(async () => {
      Object.defineProperty(audio, "state", { value: "interrupted", configurable: true });
      await audio.suspend();
      await new Promise(resolve => setTimeout(resolve, 1000));
      delete audio.state;
      forget();
      if (audio.state != "closed") await audio.resume();
    })()""")


def blow_call(tab):
    tab.click(SEND)


def replay_answer(tab):
    tab.click(SEND)
    tab.click(".skip")
    tab.click(".alp-odile .tile")


def is_left_over(begin, stop):
    """Whatever stops the sound, and not the picture, none of it may be heard late."""
    with open_tab("/?evening=17", LISTENER) as tab:
        begin(tab)
        assert tab.becomes_true("loudest > 0.05"), "nothing sounds"
        stop(tab)
        is_heard = plays_on(tab)
        tab.enter(".pad")
        assert tab.becomes_true("loudest > 0.05"), f"there's no more sound after {stop.__name__}"
        return is_heard


late = [
    f"{begin.__name__}, then {stop.__name__}"
    for begin in (blow_call, replay_answer)
    for stop in (go_back, freeze, interrupt)
    if is_left_over(begin, stop)
]
assert not late, f"these leave a sound to be heard late: {late}"
check_back(3)
check_back(22)
