#!/usr/bin/env python3
"""Looks at the built page's pixels, to see that just the pleased herders' mountains glow."""
from chromium import saved
from chromium.tab import open_tab

HERDERS = ["vreni", "ueli", "ladina", "sepp", "odile"]


def is_golden(tab, herder):
    """Looks a third of the way down from the summit, which is below the glow of its fire."""
    mountain = tab.box_of(f".peak[data-alp={herder}]")
    x = tab.spot_in(f".pasture.alp-{herder}")["x"]
    _, green, blue = tab.color_at(x, mountain["y"] + mountain["height"] / 3)
    # Rock and snow are blue and the sunset is pink, so only firelight has much more green than blue.
    return green - blue > 40


def glowing_after(call):
    with open_tab("/?evening=3", saved.diary({3: [call]})) as tab:
        return [herder for herder in HERDERS if is_golden(tab, herder)]


assert glowing_after("6- 12 8") == ["ladina", "odile"]
assert glowing_after("4 4 4") == ["vreni", "ueli", "sepp"]
