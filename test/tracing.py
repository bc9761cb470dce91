#!/usr/bin/env python3
"""Looks at the built page's pixels, to see that a traced note shows where the player's own lies on it."""
from chromium import saved
from chromium.tab import open_tab


def is_outlined(tab, nth):
    """Looks at the note's right end. Vreni's color is the only green on the ladder."""
    box = tab.box_of(f".traced:nth-child({nth})")
    middle = box["y"] + box["height"] / 2
    colors = [tab.color_at(box["right"] - inset, middle) for inset in (1, 2)]
    return any(green > 200 and green > red + 50 for red, green, _ in colors)


# Vreni's first answer begins with a short 12 and a short 5. The player's 12 matches, and the 5 is longer.
with open_tab("/?evening=17", saved.diary({17: ["12 5--- 6"]})) as tab:
    tab.click('[aria-label="Vreni’s answer 1"]')
    assert len(tab.texts(".bar")) == 3
    assert is_outlined(tab, 1) and is_outlined(tab, 2)
