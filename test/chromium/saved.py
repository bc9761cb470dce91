"""Preambles that give a page some saved play. In a call such as "4 8 6--", each dash is one more beat."""
import json


def diary(calls, hints=None):
    """Takes the calls and any hints by evening, as in diary({17: ["4 10 8"]}, hints={17: ["sepp"]})."""
    sittings = [
        [night, {"calls": [notes(call) for call in sent], "hints": (hints or {}).get(night, [])}]
        for night, sent in calls.items()
    ]
    return store("alphorn", {"sittings": sittings})


def ladder(night, call):
    return store("alphorn-drafts", [[night, {"notes": notes(call), "cursor": 0}]])


def guess(night, herder, taste):
    return store(f"alphorn-marks-{night}", {"marks": [[herder, {"guess": taste, "crossed": []}]]})


def notes(call):
    return [{"harmonic": int(note.rstrip("-")), "beats": 1 + note.count("-")} for note in call.split()]


def store(key, value):
    # The page drops marks that have any spaces in them.
    text = json.dumps(value, separators=(",", ":"))
    return f"localStorage.setItem({json.dumps(key)}, {json.dumps(text)});"
