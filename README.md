# Alphorn Across the Valley

A listening puzzle in a web page, which synthesizes all of its own sound. You blow a horn that has
only nature's notes. Each herder across the valley listens for one thing in your call, and answers
with a call that has it. Find one phrase that pleases them all, and the whole range lights up.

    stet run --watch       # serves the page
    stet prove             # proves the claims
    stet test --scripts    # needs Node 22.15, Chromium and Python 3.10, or later
    stet release           # writes the site to site/dist

It's written in Stet, whose pages are experimental. It has been tried only in Chromium.

## How to play

- **Shape a call** of three notes or more, in one breath of twelve beats. Press a rung of the ladder,
  or a key from A to L, and hold it for up to four beats. Drag a note to retune or stretch it. On a
  touch screen, a visit's first note sounds as the finger lifts, which is when a browser allows it.
- **Send it,** and see which peaks light. The answers come back at the speed of sound. Until the
  farthest herder's has arrived, sending does nothing, though you can shape the next call, take hints
  and hear earlier answers. After that, a new call cuts short whatever is still sounding.
- **Skip ahead,** by its button or by Escape on the ladder, to end the wait. A reload, a change of
  evening, leaving the page or another tab's call on this evening ends it too.
- **Compare a herder's answers.** You get a new one for each call that misses, up to four, and then
  they come round again. Click one to hear it and trace it on the ladder. Each herder has two hints,
  which are offered from the moment that the evening's first call is sent.
- **Open a herder's card** by pressing their name. It has their answers, the calls that lit their peak
  and those that left them unmoved, and all 23 tastes. A call joins it when this herder's answer
  arrives. Escape closes it, and doesn't skip ahead.
- **Cross tastes off, and pick a guess.** These marks cost nothing. The herder's row says whether the
  call on the ladder meets the guess. Once the second hint or a win reveals the taste, the row checks
  that instead, and the marks stay as they are, so a guess that was standing still goes with calls.
- **Send a guess with a call to test it.** From the moment it's sent, it's ruled out as soon as
  anything on the card contradicts it, even something that was there already. The card gives the
  earliest reason. A taste that has never gone with a call, as this herder's guess, isn't tested.
- **Light every peak with one call.** The herders then play it back to you, and end on a chord. The
  nearest may begin up to five seconds before the farthest has heard it. A hint that's taken while
  the winning call is crossing counts. On a narrow screen the outcome comes below the ladder, and
  only its heading lies over the lake.
- **Earn up to three stars:** for winning before nightfall, for winning with no hints, and for naming
  every taste, which means that each herder's true taste went with the first winning call as your
  guess. The calendar shows them, and the summer's total.
- **See how close you've come.** An evening's best is the most peaks that any one of its calls lights.
  Until the evening is won, the calendar shows it, as "3/5" or "0/5". Your calls are numbered, and the
  earliest that holds the best is labeled "Best so far", unless it lit none. A call counts once the
  farthest herder has heard it, and at once in other tabs. So an evening has no figure in this tab
  while its first call is crossing.

The shadow climbs with each call. Night falls on the eighth, but nothing is lost by playing on.
There are a hundred evenings, the same for everyone, and they don't change. The first has three
herders, the second four and the rest five. `?evening=7` opens the seventh, and an address with no
evening opens the one that was last called on, in any tab.

## What's saved

The browser keeps a diary of the calls that you've sent, the guesses that went with them and the
hints that you've taken. It also keeps each evening's ladder and marks. If two tabs edit the same
evening's ladder, the later edit is kept. Tabs on one evening show the same marks.

What can't be saved stays in its tab, which goes on showing other tabs' play. Once there's room, it's
saved with the tab's next call or hint, ladder edit or mark, whichever is of its kind, or as the page
is left. **If two tabs played one evening meanwhile, what was saved comes first, and the unsaved calls
follow it with their guesses.** So no call is dropped, though its number may change, and stars go by
the evening as it then stands. Both tabs' hints count, and one that both took counts once. Of two
edits to a ladder, or to one herder's marks, the later is kept.

The mute is kept from one visit to the next, and a first visit has sound on. Each open tab keeps its
own, and a new one starts with the latest. If nothing can be saved, muting lasts for that visit.

If the saved diary is damaged, every evening that can be read in full is kept, and any other starts
afresh, with no calls or hints. Nothing is guessed or repaired. If the evening last played can't be
read, evening 1 opens, and if no evenings can be found in the text, the summer starts over. A notice
says what was lost, on each visit until a call or a hint is saved. That save first copies the damaged
text to "alphorn.unread", or "alphorn.unread.2" and so on, and saves nothing if there's no room. A
page that was open before the damage keeps what it had. Ladders are saved apart from the diary, and a
damaged one goes back to its evening's last call, without a notice.

Damage to the guesses that went with a call is damage to the diary, and costs that evening. Marks are
saved apart from the diary and from every other evening's. If an evening's marks are damaged, they're
dropped without a notice, and what was ruled out stays so.

## Limits

- Some evenings share a set of tastes, handed to the herders in another order, so the same calls win
  them: 14/31/58, 20/63/67/92, 23/95, 44/86, 45/55/90 and 50/94.
- There's no undo. Clearing the ladder, or taking up a past call, discards unsent notes.
- A browser that's killed may lose its latest saves, up to a minute's worth.
- Damage that leaves another playable note, or an unplayed evening's number, can't be told from play.
  If it gives two entries the same number, either could be the true one, so neither is kept and the
  notice names that evening. This is the one way that damage to an evening can cost another.
- Nor can damage that leaves another guess that could have been sent, or other marks that could have
  been made.
- If nothing can be saved, marks last for that visit, with no notice of their own.
- Some cuts in the saved diary lose an evening or its guesses with no notice.
- An open page can bring back an erased diary.
- A dismissed "couldn't be saved" notice doesn't return while saving still fails.
- If two tabs save within a few milliseconds of each other, one's save may be lost.
- Another tab can show a star that a hint then takes back.
- Enter presses the button that was last clicked, even "Reveal".
- Escape doesn't skip ahead while a tooltip shows. It takes a second press.
- Dragging a held note to the right can shorten it.
- High-contrast themes hide the rungs and the notes' lengths.
- The note keys are places on a QWERTY keyboard.

## The rules that it keeps

The proofs cover how the game works things out. That the page then shows, plays and saves the right
thing at the right time is only tested, except where a rule says more.

**Every note is a whole-numbered harmonic of the horn.**
- Proved: when the synthesizer starts a list of notes, it sounds each once and no other, and asks the
  browser for 44 Hz times the note's harmonic, which is from 4 to 12. Only synthesizer.stet and
  voice.stet may use the browser's audio.
- Not proved: that those two files don't bend the pitch afterward, or make some other sound.
- Only tested: the sound that comes out. test/sound.py records the built page, each horn by itself
  as well as all together. It measures all nine harmonics on the player's horn and an answer from
  each herder, to the nearest half hertz, and also the closing chord and the level.
  test/first_sound.py listens for a visit's first sound, by finger, mouse and keyboard.

**A herder lights a peak exactly when the phrase meets that herder's condition.**
- Proved: a peak is among the lit ones exactly when the latest call has reached its herder and meets
  their taste. The code for each taste agrees with a separate statement of what it means, in
  taste_meaning.stet.
- Only tested: that a taste's words agree with its rule. taste_words.tests judges calls by the words
  alone, and takes its numbers from them.
- Only tested: the page's clock, and the peaks, fires and verdicts that it shows. game.tests plays
  generated evenings on the page, against a plain model. test/glow.py looks at the color of each
  mountain, lit and dark.

**An evening's conditions come from one hidden playable phrase, so they can be met together.**
- Proved: the first evening has three herders, the second four and the rest five, each listening for
  a different feature. An evening's hidden phrase lights every peak.
- Proved: the ladder takes any note and any length that fit in the breath, and never outgrows it.
  Retuning, stretching or removing a note leaves the others alone.
- Checked whenever a phrase is composed or a saved one is read: that it's playable, with three notes
  or more in one breath.
- Only tested: that the search for each of the hundred evenings ends, and that the keys and the
  pointer edit the ladder as they should.

**A press takes no hint, and adds or changes no note, that the player didn't aim at.** A tap counts on
Hint only if it came down on the button, and on the ladder only within four pixels of a rung or a pad.
The ladder stays where it is throughout an evening, and a drag follows only the pointer's own movement.
For half a second after a click on something that then goes away, it ignores presses near that spot.
- Only tested: all of this, with Chromium's emulated touch. aiming.tests taps beside the controls and
  watches the ladder's place at nine widths, and test/broad_finger.py taps with a wide fingertip.
  double_press.tests compares a double press with a single one, on what can lie over the ladder.

**Answers show what a herder likes, and are delayed by the distance.**
- Proved: every answer meets its herder's taste, and is due when sound would have gone there and
  back. A herder has four different clues, and none would win if it were copied. Calls that miss get
  them in turn, and a winning call is played back.
- Proved: the notes that are lined up to be played are the player's call and each herder's own answer,
  note for note and on time. There's nothing else but a winning call's chord, in which each horn holds
  its own note until four seconds after the last answer.
- Only tested: that on all hundred evenings the four clues are found, and leave just one taste that
  explains them.

**No verdict, answer or sign of a win shows before its sound could have crossed,** unless the player
skips ahead, reloads, changes evening or uses another tab. A near herder may play a winning call back
before the farthest has heard it.
- Proved: the wait after a call lasts exactly until the farthest herder's answer is due, and by then
  every herder has heard the call and answered it.
- Only tested: that the page sends nothing during that wait, and shows nothing early. game.tests
  sends calls at all sorts of moments, and compares the page with its model.

**What's heard of a call keeps time with what's seen.** Leaving the page ends the call. If the browser
freezes the page or interrupts its sound, the rest of that call is silent, and the picture goes on.
- Only tested: test/leaving.py comes Back to the built page, listens, and times the next call.
  test/late_sound.py also freezes it, and acts out a phone's interruption.
- Not covered: a delay that the browser doesn't report as one of those, such as a wireless speaker's.

**A herder's true taste is never ruled out, and no card, row or star gives away more than the player
has heard or been told.**
- Proved: no card rules out its herder's taste. A taste is ruled out exactly when it has gone with a
  call as this herder's guess and something on the card contradicts it, and the reason is the first
  such thing in the card's list.
- Proved: a card lists the evening's calls and the clues that they've earned, and nothing else. It
  leaves out the latest call and its clue if the page says that this herder's answer is on its way.
- Only tested: that the page says so at the right time, that the list is in the order that things
  came, and that no row or star gives anything away. deducing.tests plays generated marks, hints and
  calls on the page, and compares the rows, the cards and the outcome's stars with a plain model.

**Marks and guesses never change a verdict, an answer or when it arrives.**
- Proved: the latest call's verdicts, answers and times depend on the evening and its calls alone.
- Proved: picking, dropping, crossing off and restoring each do just what they say, and a guess is
  never crossed off. A guess stands exactly until it's ruled out.
- Only tested: that a revealed herder's marks and a ruled-out taste can't be changed, that the page
  sends the guesses that stand, and saving marks, sharing them among tabs and dropping damaged ones.

**Each star is earned by itself.**
- Proved: one is earned exactly when the first win came in seven calls or fewer, one when no hint was
  taken on that evening, and one when every herder's true taste went with the first winning call. A
  guess is called right exactly when it was the true taste, and missing exactly when there was none.
- Only tested: counting the stars, and the summer's total.
- Not proved: that a star is kept once it's earned. A hint would cost its star even after the win, so
  the page stops offering them when the win shows.

**A figure is the count for one call that was sent on that evening, and a worse call never lowers it.**
- Proved: a best is the number of peaks that one call lights, out of the evening's herders. No call
  lights more, and no earlier one as many. There's no best exactly when there's no call, or one wins.
  Until a win, only a better call changes it.
- Proved: the diary works out an evening's best from that evening's own calls.
- Only tested: which calls count on the evening that's open, where one that's still crossing is left
  out. game.tests compares the figure and the label with its model, and progress.tests tries an open
  calendar, other tabs and an old diary.

**Evenings that people have played stay as they are.**
- Proved: a call or a hint is added to its own evening in the diary, and changes no other. A call is
  recorded with just the guesses that it was given. Adding to a diary never loses a call, or changes
  which guesses went with one. An evening is won exactly when one of its calls pleased everyone, and
  the win is counted at the first that did.
- Only tested: that the diary is saved and comes back, that each evening keeps its ladder, and play in
  several tabs.
- Only tested: that all hundred evenings have the hidden phrase, the tastes and the answers that
  site/src/golden/summer.txt records, and that a saved summer is still won on the page.

**While there's room, whatever is played in any tab is saved.**
- Proved: when a tab's unsaved play is added to a saved diary, each evening has the saved calls and
  then the unsaved ones, with none dropped or doubled. Saved guesses stay with their calls, no saved
  hint is lost, and no herder gives more hints than some tab asked for.
- Proved: an unsaved ladder, or a herder's unsaved marks, stands exactly until what's saved for it
  changes. Editing one changes no other.
- Only tested: that unsaved hints and guesses are kept, and that the page reads the latest save before
  it writes, and tries again when it should. saving.tests pairs each kind of unsaved play with each
  kind in another tab.

**Damage to one evening's saved play never costs another, and every diary saved so far reads as
before.** The exception is damage that gives two entries one number, as Limits says.
- Proved: of the entries that are found in a damaged diary, each that can be read is kept as it is,
  unless another gives a different account of the same evening. Nothing else is kept. If one of them
  is dropped, there's a notice to show.
- Only tested: finding the entries and telling whether each is whole. Damage that's missed there loses
  play with no notice, as Limits says. salvage.tests tries a slip or an early end at every
  character of a diary, and diary.tests opens generated damage on the page.
- Only tested: that undamaged and older diaries read as they were saved, the notice's words, setting
  the text aside, and damage that comes while a page is open.

Muting, opening muted, skipping ahead and letting go of a note are only tested, by listening to the
real synthesizer. Hints and the outcome's words are only tested too.

The claims about breath and timing count beats with the code's own `total_beats`, which is only
tested. That the outcome and the header cover no herder, name or fire is only tested, in windows
from 320 to 2,560 pixels wide, with one set of fonts. The fit of the card and the calendar is tested
at 1,280 and 390, and so is the focus ring on a herder's name, in test/ring.py. Nothing checks the
colors apart from the peaks' glow, a traced note's outline in test/tracing.py, and the three kinds of
day in test/days.py. Nobody has yet judged the sound by ear, or tried a real screen reader.

## The code

It's all in site/src.

| Part | Files |
|-|-|
| The rules, with no vars or views | horn, taste, taste_meaning, composer, evening, repertoire, exchange, score, score_meaning, draft, sitting, best, card, marks, diary, entries, salvage, backlog, overlay |
| State and input | game, saving, shaping, marking, keyboard, aim |
| Sound | speaker, synthesizer, voice |
| The picture | valley, landscape, terrain, figures, harmony |
| The controls | app, call_panel, ladder, notebook, herder_card, past_calls, sketch, calendar, help |

An evening is worked out from its number, and only what the player did is saved. So a change to the
composer, the list of tastes or Stet's seeded numbers could undo an evening that someone has won.
summer.tests fails if one does. Mend the code then, and leave golden/summer.txt as it is.

The page uses Stet's look, icons, dialog, tooltips, shortcuts and toasts. The note keys don't go
through widgets/shortcuts, which hears a key go down but not come up. Verdicts aren't toasts, because
they're clues and have to stay on the screen.
