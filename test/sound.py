#!/usr/bin/env python3
"""Records the built page's real synthesizer in Chromium, and measures what comes out."""
import array
import base64
import cmath
import json
import pathlib

from chromium.listening import MUTE, SEND, SILENCE
from chromium.tab import open_tab

RATE = 22050
TRACKS = 8
BEAT = 0.36
RECORDER = (pathlib.Path(__file__).parent / "chromium" / "recorder.js").read_text()
SKIP = "button.skip"


def record(seconds, steps):
    """Plays the third evening. Returns the left ear, the right, the player and the five herders."""
    with open_tab("/?evening=3", RECORDER) as tab:
        tab.evaluate(f"void record({seconds}, {json.dumps(steps)})")
        assert tab.becomes_true("window.recording", seconds=120), "the recording doesn't end"
        tape = array.array("f", base64.b64decode(tab.evaluate("recording")))
    return [between(tape, track * seconds, (track + 1) * seconds) for track in range(TRACKS)]


def between(samples, start, end):
    return samples[int(start * RATE):int(end * RATE)]


def strength(samples, hertz):
    turn = -2j * cmath.pi * hertz / RATE
    return abs(sum(sample * cmath.exp(turn * i) for i, sample in enumerate(samples))) / len(samples)


def power(samples, hertz):
    """The echo can make an overtone louder than its note, so this weighs the first three together."""
    return sum(strength(samples, hertz * partial) ** 2 for partial in (1, 2, 3))


def pitch(samples):
    return max(range(150, 560), key=lambda hertz: power(samples, hertz))


def share_on_harmonics(samples):
    """How much of the sound's power is at whole multiples of 44 Hz."""
    on_harmonics = sum(2 * strength(samples, 44 * multiple) ** 2 for multiple in range(1, 61))
    return on_harmonics / mean_square(samples)


def mean_square(samples):
    return sum(sample * sample for sample in samples) / len(samples)


def peak(samples):
    return max(map(abs, samples))


def blow(*harmonics):
    return [f'[aria-label="Blow harmonic {harmonic}"]' for harmonic in harmonics]


def check_winning_call():
    sound, *_ = record(26, [(0, blow(4, 11, 5) + [SEND])])
    call = [pitch(between(sound, BEAT * beat + 0.12, BEAT * beat + 0.34)) for beat in range(3)]
    purity = share_on_harmonics(between(sound, 17, 18))
    print(f"The call is {call} Hz, the chord is {purity:.2%} harmonic, and the peak is {peak(sound):.2f}.")

    assert all(abs(heard - wanted) <= 1 for heard, wanted in zip(call, [176, 484, 220])), "it's out of tune"
    assert purity > 0.99, "the closing chord has a pitch that isn't a harmonic"
    assert 0.2 < peak(sound) < 1.0, "it's too quiet, or it clips"
    assert peak(between(sound, 24, 26)) < SILENCE, "a note never ends"


def check_horn(name, track, mix, start, phrase):
    """In a phrase such as "4 8 6--", each dash holds a note for another beat."""
    beats = [int(note.rstrip("-")) for note in phrase.split() for _ in range(1 + note.count("-"))]
    for beat, harmonic in enumerate(beats):
        window = (start + BEAT * beat + 0.08, start + BEAT * beat + 0.28)
        alone = between(track, *window)
        nearest = max(range(4, 13), key=lambda rung: power(alone, 44 * rung))
        heard = max((44 * nearest + step / 2 for step in range(-2, 3)), key=lambda hertz: power(alone, hertz))
        where = f"on beat {beat + 1}, {name}"
        assert heard == 44 * harmonic, f"{where} isn't on harmonic {harmonic}"
        assert 2 * power(alone, heard) > 0.8 * mean_square(alone), f"{where} sounds some other pitch"
        assert power(between(mix, *window), heard) > 0.001, f"{where} can't be heard"

    assert peak(between(track, start - 0.5, start - 0.01)) < SILENCE, f"{name} begins early"
    assert peak(between(track, start, start + 0.03)) > 0.01, f"{name} begins late"
    assert peak(track[int((start + BEAT * len(beats) + 0.3) * RATE):]) < SILENCE, f"{name} plays on"


def check_every_harmonic_and_every_herder():
    left, right, player, *herders = record(24, [(0, blow(*range(4, 13))), (2, [SEND])])
    mix = [one + other for one, other in zip(left, right)]
    call_starts = 2.02
    check_horn("the player", player, mix, call_starts, "4 5 6 7 8 9 10 11 12")
    answers = [
        ("Vreni", 250, "5 8 10 8-- 6"),
        ("Ueli", 750, "4 5 6--- 6"),
        ("Ladina", 1250, "10--- 6 10 5--- 8"),
        ("Sepp", 1750, "8 10--- 6--- 4"),
        ("Odile", 2250, "7- 11 9--- 6"),
    ]
    for track, (name, meters, answer) in zip(herders, answers, strict=True):
        check_horn(name, track, mix, call_starts + 9 * BEAT + 2 * meters / 343, answer)


def check_mute():
    steps = [
        (0, [MUTE] + blow(*range(4, 13)) + [SEND]),
        (2, [MUTE]),
        (3, [MUTE]),
        (4, blow(8)),
        (9, [MUTE]),
    ]
    for ear in record(10, steps)[:2]:
        assert peak(between(ear, 0, 2)) < SILENCE, "muting before the first note doesn't silence it"
        assert peak(between(ear, 2.2, 3)) > 0.1, "the sound doesn't come on"
        assert peak(between(ear, 3.3, 9)) < SILENCE, "muting leaves a note, an answer or an echo"
        assert peak(between(ear, 9.2, 10)) > 0.1, "the sound doesn't come back"


def check_skipping_ahead():
    for ear in record(8, [(0, blow(4, 4, 4) + [SEND]), (0.5, [SKIP])])[:2]:
        assert peak(between(ear, 0, 0.5)) > 0.1, "the call doesn't begin"
        assert peak(between(ear, 4, 8)) < SILENCE, "the answers go on after skipping ahead"


def check_letting_go():
    for ear in record(2, [(0, ["KeyG"])])[:2]:
        assert peak(between(ear, 0.2, 0.3)) > 0.1, "a tapped note is too short to hear"
        assert peak(between(ear, 1.2, 1.4)) < 0.05, "a note goes on after it's let go"


check_winning_call()
check_every_harmonic_and_every_herder()
check_mute()
check_skipping_ahead()
check_letting_go()
