# Alphorn Across the Valley

A listening puzzle in a web page, which synthesizes all of its own sound. You blow a horn that has
only nature's notes. Each herder across the valley listens for one thing in your call, and answers
with a call that has it. Find one phrase that pleases them all, and the whole range lights up.

    stet run --watch       # serves the page
    stet prove             # proves the claims
    stet test --scripts    # needs Node 22.15, Chromium and Python 3.10, or later
    stet release           # writes the site to site/dist

It's written in Stet, whose pages are experimental. It has been tried only in Chromium.

## How to play

- **Shape a call** of three notes or more, in one breath of twelve beats. Press a rung of the ladder,
  or a key from A to L, and hold it for up to four beats. Drag a note to retune or stretch it.
- **Send it,** and see which peaks light. The answers come back at the speed of sound.
- **Compare a herder's answers.** You get a new one for each call that misses, up to four, and then
  they come round again. Click one to hear it and trace it on the ladder. Each herder has two hints,
  and the help lists all 23 tastes.
- **Light every peak with one call.** The herders then play it back to you, and end on a chord.

The shadow climbs with each call. Night falls on the eighth, but nothing is lost by playing on.
There are a hundred evenings, the same for everyone, and `?evening=7` opens the seventh. The first
has three herders, the second four and the rest five. Calls that you've sent and hints that you've
taken are kept in the browser.

## The rules that it keeps

**Every note is a whole-numbered harmonic of the horn.**
- Proved: a note's pitch is its harmonic's number times 44 Hz. The synthesizer is handed only
  harmonics, whose type allows 4 to 12.
- Only tested: the sound that comes out. test/sound.py records a winning call in the built page, and
  measures its pitches, the closing chord and the level. Nobody has yet judged the sound by ear.

**A herder lights a peak exactly when the phrase meets that herder's condition.**
- Proved: a peak is among the lit ones exactly when the latest call has reached its herder and meets
  their taste. The code for each taste agrees with a separate statement of what it means, in
  taste_meaning.stet.
- Only tested: that those statements match the English on the page, that the page keeps the right
  time, and that it draws the lit peaks.

**An evening's conditions come from one hidden playable phrase, so they can be met together.**
- Proved: every evening has three to five herders, each listening for a different feature. Its hidden
  phrase lights every peak. A draft takes any note and any length that fit in the breath, and never
  outgrows it.
- Checked whenever a phrase is composed: that it's playable, with three notes or more in one breath.
- Only tested: that the search for an evening ends, which is tried for all hundred, and that the
  keys and the pointer edit the draft as they should.

**Answers show what a herder likes, and are delayed by the distance.**
- Proved: every answer meets its herder's taste, and is due when sound would have gone there and
  back. None of a herder's four clues would win if it were copied.
- Only tested: that on all hundred evenings the four clues are found and leave just one taste that
  explains them, and that answers are played and drawn when they're due.

Hints, the outcome's figures, saving and play in several tabs are only tested.

## The code

It's all in site/src.

| Part | Files |
|-|-|
| The rules, with no vars or views | horn, taste, taste_meaning, composer, evening, repertoire, exchange, score, draft, sitting, diary |
| State and input | game, shaping, keyboard |
| Sound | speaker, synthesizer, voice |
| The picture | valley, landscape, terrain, figures, harmony |
| The controls | app, call_panel, ladder, notebook, past_calls, sketch, calendar, help |

An evening is worked out from its number, and only calls and hints are saved. So a change to the
composer or the list of tastes changes the evenings, and one that was won may no longer be.

The page uses Stet's look, icons, dialog, tooltips and shortcuts. The note keys don't go through
widgets/shortcuts, which hears a key go down but not come up. widgets/toasts is left out, because
verdicts are clues and have to stay on the screen.
