# Alphorn Across the Valley

This is a listening puzzle in a web page, which synthesizes all of its own sound. You blow a horn
that has only nature's notes. Each herder across the valley has a hidden taste, such as a wide leap
or a long last note, and answers you with a call that has it. Your aim is to find one call that
pleases them all, which lights the whole range.

The game is written in Stet, whose pages are experimental, and it has been tried only in Chromium.
To run it, you need `stet` and Node 22.15 or later. Run this in the project's folder, and open the
address that it prints:

    stet run

## A first evening

1. Run `stet run`, and open http://127.0.0.1:8080. A first visit shows evening 1, with three herders
   called Vreni, Ueli and Ladina. Below them is an empty ladder, with a rung for each of the horn's
   notes from 4 to 12.
2. Tap **A**, **J** and **G**, without holding them. The notes 4, 10 and 8 appear on the ladder.
3. Press **Enter** to send the call. After five seconds the page says "2 of 3 peaks lit". Vreni and
   Ladina are marked "lit", and Ueli is "unmoved".
4. Wait until "Answers are coming" has gone, which takes four seconds more. Ueli's row shows that he
   answered 5, 6, 7, 8, 9, and held the last note for four beats. Perhaps he likes a long ending.
5. Press **Shift+Right** twice, which stretches your 8 to three beats, and press **Enter** again.
6. After six seconds all three peaks are alight, and the page says:

       You lit the whole range
       In 2 calls and with no hints, before nightfall.

You've earned two of the three stars, and Ueli's row now says "Wants a last note of 3 beats or more".
Press "Next evening" to go on, or the question mark to see all of the keys and tastes.

## What's proved, and what's only tested

Stet's compiler proves claims about the code for every input. These are SPEC.md's three rules.

1. **Every note is a whole-numbered harmonic of the horn.** It's proved that the synthesizer sounds
   each note that it's given once, and no other, and asks the browser for 44 Hz times a harmonic from
   4 to 12. Only two files may use the browser's audio. It isn't proved that they don't bend the
   pitch afterward or make some other sound, so what comes out is only tested, by recording it.
2. **A herder lights a peak exactly when the phrase meets that herder's condition.** It's proved that
   a peak counts as lit exactly when the latest call has reached its herder and meets their taste,
   and that each taste's code agrees with a separate statement of its meaning. It's only tested that
   a taste's words agree with its rule.
3. **An evening's conditions come from one hidden playable phrase, so they can be met together.**
   It's proved that the hidden phrase lights every peak. That a phrase is playable is checked whenever
   one is composed or read from a save. It's only tested that the search for each evening ends.

The proofs also cover how the game works out answers, ruled-out tastes, stars and best calls, and
what it keeps when it merges two tabs' play or a damaged diary. They don't cover what the page then
does with those. Its clock, its keys and presses, and all that it shows, plays and saves are only
tested. Below, a point that begins with **Proved** is proved, and any other rule is only tested.

The claims about breath and timing count beats with the code's own `total_beats`, which is only
tested. Nobody has yet judged the sound by ear, or tried a real touch screen or screen reader.

## The full rules

### Evenings

- There are a hundred evenings. They're the same for everyone, and never change, so one that has been
  won stays won. `?evening=7` opens the seventh, and an address with no evening opens the one that
  was last called on, in any tab.
- **Proved:** The first evening has three herders, the second four and the rest five, and each listens
  for a different feature.
- The shadow climbs with each call. Night falls on the eighth, but nothing is lost by playing on.

### Shaping a call

- A call has three notes or more, in one breath of twelve beats. Press a rung, the numbered pad beside
  it, or a key from A to L, and hold it for up to four beats. Drag a note to retune or stretch it.
- **Proved:** The ladder takes any note and any length that fit in the breath, and never outgrows it.
  Retuning, stretching or removing a note leaves the others alone.
- On a touch screen, a visit's first note sounds as the finger lifts, when a browser first allows it.
- A press takes no hint, and adds or changes no note, that you didn't aim at. A tap counts on Hint
  only if it came down on the button, and on the ladder only within four pixels of a rung or a pad.
  For half a second after a click on something that then goes away, the ladder ignores presses near
  that spot.
- The ladder stays where it is throughout an evening, and a drag follows only the pointer's own
  movement.

### Sending it, and the answers

- No verdict, answer or sign of a win shows before its sound could have crossed, unless you end the
  wait or use another tab.
- Sending does nothing during the wait, though you can shape the next call, take hints and hear
  earlier answers. After it, a new call cuts short whatever is still sounding.
- **Proved:** The wait lasts exactly until the farthest herder's answer is due, and by then every
  herder has heard the call and answered it.
- You can end the wait with "Skip ahead", or with Escape on the ladder. A reload, a change of evening,
  leaving the page or another tab's call on this evening ends the call too.
- What's heard keeps time with what's seen. If the browser freezes the page or interrupts its sound,
  the rest of that call is silent, and the picture goes on.
- **Proved:** Every answer meets its herder's taste, and is due when sound would have gone there and
  back. A herder has four different clues, and none would win if it were copied. Calls that miss get
  them in turn, round and round, and a winning call is played back.
- **Proved:** The notes that are lined up to be played are your call and each herder's own answer,
  note for note and on time. There's nothing else but a winning call's chord, in which each horn holds
  its own note until four seconds after the last answer.
- On every evening the four clues are found, and leave just one taste that explains them. Click an
  answer to hear it and trace it on the ladder.
- Each herder has two hints, which are offered from the moment that the evening's first call is sent.

### Cards and guesses

- Press a herder's name to open their card. It has all 23 tastes, and shows their answers, the calls
  that lit their peak and those that left them unmoved. Escape closes it, and doesn't skip ahead.
- **Proved:** A card lists the evening's calls and the clues that they've earned, and nothing else. It
  leaves out the latest call and its clue if the page says that this herder's answer is on its way.
- The page says so until that answer arrives, and the list is in the order that things came. No card,
  row or star gives away more than you've heard or been told.
- You can cross tastes off and pick one guess, and these marks cost nothing. The herder's row says
  whether the call on the ladder meets the guess. The guesses that stand go with each call.
- **Proved:** Picking, dropping, crossing off and restoring each do just what they say, and a guess is
  never crossed off. A guess stands exactly until it's ruled out.
- **Proved:** A taste is ruled out exactly when it has gone with a call as this herder's guess and
  something on the card contradicts it, even something that was there already. The reason is the first
  such thing in the card's list. A herder's true taste is never ruled out.
- A ruled-out taste can't be marked. Once the second hint or a win reveals a taste, the row checks that
  instead, and the herder's marks can't be changed, so a guess that was standing still goes with calls.
- **Proved:** Marks and guesses never change the latest call's verdicts, answers or times, which depend
  on the evening and its calls alone.

### Winning, stars and the calendar

- **Proved:** An evening is won exactly when one of its calls pleased everyone, and the win is counted
  at the first that did.
- The nearest herder may begin to play a winning call back up to five seconds before the farthest has
  heard it. A hint that's taken while it's crossing counts.
- The outcome and the header cover no herder, name or fire. On a narrow screen the outcome comes below
  the ladder, and only its heading lies over the lake.
- **Proved:** Each of three stars is earned by itself. One is earned exactly when the first win came in
  seven calls or fewer, one when no hint was taken on that evening, and one when every herder's true
  taste went with the first winning call as your guess. A guess is called right exactly when it was
  the true taste, and missing exactly when there was none.
- It isn't proved that a star is kept once it's earned. A hint would cost its star even after the win,
  so the page stops offering them when the win shows.
- **Proved:** An evening's best is the number of peaks that one of its own calls lights, out of its
  herders. No call lights more, and no earlier one as many. There's no best exactly when there's no
  call, or one wins. Until a win, only a better call changes it.
- The calendar shows each evening's stars, or its best as a figure such as "3/5" or "0/5", and the
  summer's total of stars. Your calls are numbered, and the one that holds the best is labeled "Best
  so far", unless it lit no peak.
- A call counts toward the best once the farthest herder has heard it, and at once in other tabs. So
  an evening has no figure in this tab while its first call is crossing.

### Saving

- The browser keeps a diary of your calls, the guesses that went with them and your hints. Every diary
  that has been saved so far reads as before.
- **Proved:** A call or a hint is added to its own evening, and changes no other. A call is recorded
  with just the guesses that it was given. Adding to a diary never loses a call, or changes which
  guesses went with one.
- Each evening's ladder and marks are saved apart from the diary. Tabs on one evening show the same
  marks. Of two tabs' edits to a ladder, or to one herder's marks, the later is kept.
- While there's room, whatever is played in any tab is saved, and a tab reads the latest save before it
  writes. What can't be saved lasts for the visit in its own tab, which goes on showing other tabs'
  play. It's tried again with that tab's next call or hint, ladder edit or mark, whichever is of its
  kind, and as the page is left. Only the diary gives a notice that it couldn't be saved.
- **Proved:** When unsaved play is added to a saved diary, each evening has the saved calls and then
  the unsaved ones, with none dropped or doubled. Saved guesses stay with their calls, no saved hint is
  lost, and no herder gives more hints than some tab asked for.
- Unsaved guesses and hints are kept too, and a hint that both tabs took counts once. So a call's
  number may change, and stars go by the evening as it then stands.
- **Proved:** An unsaved ladder, or a herder's unsaved marks, stands exactly until what's saved for it
  changes. Editing one changes no other.
- The mute is kept from one visit to the next, and a first visit has sound on. Each open tab keeps its
  own, and a new one starts with the latest. If it can't be saved, it lasts for that visit.

### Damage to what's saved

- Damage to one evening never costs another, with one exception that's given under Limits. An evening
  that can't be read in full, guesses and all, starts afresh with no calls or hints. Nothing is guessed
  or repaired. Finding the diary's entries, and telling whether each is readable, is only tested.
- **Proved:** Of the entries that are found, each readable one is kept as it is, unless another gives a
  different account of the same evening. Nothing else is kept. If one is dropped, there's a notice to
  show.
- If the evening last played can't be read, evening 1 opens. If no evenings can be found, the summer
  starts over. A page that was open before the damage keeps what it had.
- The notice says what was lost, on each visit until a call or a hint is saved. That save first copies
  the damaged text to "alphorn.unread", or "alphorn.unread.2" and so on, and saves nothing if there's
  no room.
- A damaged ladder goes back to its evening's last call. An evening's damaged marks are dropped, which
  costs no other evening's, and what was ruled out stays so. Neither brings a notice.

## Limits

- Some evenings share a set of tastes, handed to the herders in another order, so the same calls win
  them. They are 14/31/58, 20/63/67/92, 23/95, 44/86, 45/55/90 and 50/94.
- There's no undo. Clearing the ladder, or taking up a past call, discards unsent notes.
- Dragging a held note to the right can shorten it.
- Escape doesn't skip ahead while a tooltip shows, so it takes a second press.
- Enter presses the button that was last clicked, even "Reveal".
- The note keys are places on a QWERTY keyboard.
- High-contrast themes hide the rungs and the notes' lengths.
- The sound can lag by a delay that the browser doesn't report, such as a wireless speaker's.
- Another tab can show a star that a hint then takes back.
- A browser that's killed may lose its latest saves, up to a minute's worth.
- If two tabs save within a few milliseconds of each other, one's save may be lost.
- A dismissed "couldn't be saved" notice doesn't return while saving still fails.
- An open page can bring back an erased diary.
- Damage can't be told from play if it leaves another playable note, an unplayed evening's number,
  another guess that could have been sent, or other marks that could have been made.
- If damage gives two entries the same number, either could be the true one, so neither is kept and
  the notice names that evening. This is the one way that damage to an evening can cost another.
- Some cuts in the saved diary lose an evening or its guesses with no notice.

## The code

    stet run --watch       # serves the page, and rebuilds it as you edit
    stet prove             # proves the claims
    stet test --scripts    # also needs Chromium, and Python 3.10 or later
    stet release           # writes the site to site/dist

The program is all in site/src.

| Part | Files |
|-|-|
| The rules, with no vars or views | horn, taste, composer, evening, repertoire, exchange, score, draft, sitting, best, card, marks, diary, entries, salvage, backlog, overlay |
| What the rules mean, for the proofs | taste_meaning, score_meaning |
| State | game, shaping, marking |
| Saving | saving, saved_diary, saved_ladders, saved_marks |
| Input | keyboard, pointer, aim |
| Sound | speaker, and the two that use the browser's audio: synthesizer and voice |
| The picture | valley, landscape, terrain, figures, harmony |
| The controls | app, call_panel, ladder, notebook, herder_card, clues, past_calls, sketch, calendar, help |

An evening is worked out from its number, and only what the player did is saved. So a change to the
composer, the list of tastes or Stet's seeded numbers could undo an evening that someone has won.
summer.tests compares every hidden phrase, taste and answer with golden/summer.txt, and opens a saved
summer on the page. If it fails, mend the code and leave that file as it is.

The page uses Stet's look, icons, dialog, tooltips, shortcuts and toasts. The note keys don't go
through widgets/shortcuts, which hears a key go down but not come up. Verdicts aren't toasts, because
they're clues and have to stay on the screen.

### The tests

The .tests files lie beside the code, and share the helpers in playing, pointing, notation and
diary_text. The scripts in test/ open the built page in Chromium, with the helpers in test/chromium.
These are the ones that do the most.

| Test | What it does |
|-|-|
| game.tests, deducing.tests | They play generated evenings, and compare the page with plain models that keep their own rules and numbers. |
| taste_words.tests | It judges calls by a taste's words alone, and takes its numbers from them. |
| aiming.tests, double_press.tests, broad_finger.py | They tap beside the controls with emulated touch, watch the ladder's place at nine widths, and compare a double press with a single one. |
| saving.tests | It pairs each kind of unsaved play with each kind in another tab. |
| salvage.tests, diary.tests | They try a slip or an early end at every character of a diary, and open generated damage on the page. |
| sound.py | It records each horn and the whole, and measures all nine harmonics and each herder's answer to the nearest half hertz. It also checks the chord, the level, muting, skipping ahead and letting go. |
| first_sound.py, leaving.py, late_sound.py, muted_back.py | They listen on a visit's first press, after Back, after a freeze, and after a phone's interruption, which is acted out. |

The layout is tested with one set of fonts. The valley is tried in windows from 320 to 2,560 pixels
wide, and the card, the calendar and a name's focus ring at 1,280 and 390. The only colors that are
checked are the peaks' glow, a traced note's outline and the calendar's three kinds of day.
