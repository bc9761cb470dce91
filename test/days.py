#!/usr/bin/env python3
"""Looks at the built page's pixels, to see that begun, won and untouched days look different."""
import itertools

from chromium import saved
from chromium.tab import open_tab


def color_of(tab, night):
    box = tab.box_of(f".evenings button:nth-child({night})")
    return tab.color_at(box["left"] + 3, box["y"] + box["height"] / 2)


with open_tab("/?evening=17", saved.diary({2: ["12 4 8"], 3: ["4 11 5"]})) as tab:
    tab.enter("main > header button[aria-haspopup]")
    assert tab.becomes_true("document.querySelector('dialog')?.getAnimations().length === 0")
    colors = [color_of(tab, night) for night in (2, 3, 4)]
    for one, other in itertools.combinations(colors, 2):
        assert sum(abs(a - b) for a, b in zip(one, other)) > 100, colors
