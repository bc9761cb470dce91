#!/usr/bin/env python3
"""Looks at the built page's pixels, to see that just the pleased herders' mountains glow."""
import json

from chromium.tab import open_tab

HERDERS = ["vreni", "ueli", "ladina", "sepp", "odile"]


def is_golden(tab, herder):
    """Looks a third of the way down from the summit, which is below the glow of its fire."""
    mountain = tab.box_of(f".peak[data-alp={herder}]")
    x = tab.middle_of(f".pasture.alp-{herder}")["x"]
    _, green, blue = tab.color_at(x, mountain["y"] + mountain["height"] / 3)
    # Rock and snow are blue and the sunset is pink, so only firelight has much more green than blue.
    return green - blue > 40


def glowing_after(call):
    notes = [{"harmonic": harmonic, "beats": beats} for harmonic, beats in call]
    diary = json.dumps({"sittings": [[3, {"calls": [notes]}]]})
    with open_tab("/?evening=3", f"localStorage.alphorn = {json.dumps(diary)}") as tab:
        return [herder for herder in HERDERS if is_golden(tab, herder)]


assert glowing_after([(6, 2), (12, 1), (8, 1)]) == ["ladina", "odile"]
assert glowing_after([(4, 1), (4, 1), (4, 1)]) == ["vreni", "ueli", "sepp"]
