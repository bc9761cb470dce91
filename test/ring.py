#!/usr/bin/env python3
"""Measures the focus ring on each herder's name in the built page, to see that it touches no words."""
from chromium import saved
from chromium.tab import open_tab

# How far the focused name's ring is from each of the other things in its row.
CLEARANCES = """(() => {
  const name = document.activeElement, box = name.getBoundingClientRect(), style = getComputedStyle(name)
  if (style.outlineStyle === "none" || parseFloat(style.outlineWidth) < 2) throw Error("there's no ring")
  const reach = parseFloat(style.outlineOffset) + parseFloat(style.outlineWidth)
  return [...name.closest(".who").querySelectorAll(".verdict, .thinking p")]
    .map(part => part.getBoundingClientRect())
    .map(other => Math.max(other.left - box.right, other.top - box.bottom) - reach)
})()"""

with open_tab("/?evening=17", saved.diary({17: ["4 10 8"]}, hints={17: ["odile", "sepp", "sepp"]})) as tab:
    for width in (1280, 390):
        tab.command("Emulation.setDeviceMetricsOverride", width=width, height=800, deviceScaleFactor=1, mobile=False)
        for herder in ("vreni", "ueli", "ladina", "sepp", "odile"):
            name = f".entry.alp-{herder} .name"
            tab.enter(name)
            assert tab.becomes_true("document.querySelector('.herder-card')")
            tab.escape()
            assert tab.becomes_true(f"document.querySelector('{name}:focus-visible')")
            clearances = tab.evaluate(CLEARANCES)
            assert len(clearances) >= 2 and min(clearances) >= 1, (width, herder, clearances)
