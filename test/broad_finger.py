#!/usr/bin/env python3
"""Taps with a fingertip of a real size, which a browser hands to controls that are farther away."""
import time

from chromium.tab import open_tab

BEGUN_EVENING = """
  const call = [4, 10, 8].map(harmonic => ({ harmonic, beats: 1 }));
  localStorage.alphorn = JSON.stringify({ sittings: [[17, { calls: [call] }]] });
  localStorage["alphorn-marks-17"] = '{"marks":[["vreni",{"guess":"bowl","crossed":[]}]]}';
"""
NOTES_AND_HINT = "[...document.querySelectorAll('.bar, .alp-vreni .hint')].map(it => it.textContent)"


def tap(tab, selector, across, down):
    """The spot is given in shares of the element's width and height."""
    box = tab.box_of(selector)
    point = {"x": box["x"] + across * box["width"], "y": box["y"] + down * box["height"]}
    tab.command("Input.dispatchTouchEvent", type="touchStart", touchPoints=[{**point, "radiusX": 16, "radiusY": 16}])
    tab.command("Input.dispatchTouchEvent", type="touchEnd", touchPoints=[])
    time.sleep(0.5)


with open_tab("/?evening=17", BEGUN_EVENING) as tab:
    tab.command("Emulation.setDeviceMetricsOverride", width=390, height=1000, deviceScaleFactor=1, mobile=True)
    tab.command("Emulation.setTouchEmulationEnabled", enabled=True)
    tab.reload()
    for words in (".panel h2", ".breath", ".progress", ".alp-vreni .check"):
        for across in (0.5, 0.95):
            for down in (0.1, 0.9):
                tap(tab, words, across, down)
        assert tab.evaluate(NOTES_AND_HINT) == ["4", "10", "8", "Hint"], f"a tap on {words} pressed something"

    tap(tab, ".roll", 0.02, 0.5)
    tap(tab, ".alp-vreni .hint", 0.5, 0.5)
    assert tab.becomes_true(f"{NOTES_AND_HINT}.join() == '8,10,8,Reveal'"), "a well-aimed tap was lost"
