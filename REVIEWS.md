# Reviews

Bugs 1, 2, 4, 5 and 6 below have been fixed, and so has the pad that scrolled the page. README.md gives
bug 3 as a limit, with most of the points that were left to the owner.

## 2027-01-08, of commit 7896938

Three bugs, each seen in the built page in Chromium. A dash after a note is one more beat.

### 1. After one failed save and another tab's save, a tab saves nothing more, and wins are lost

**Input.**
1. Open evening 17, fill the site's localStorage with other keys, and send 4 10 8. A notice rightly
   says that it couldn't be saved. Remove those keys, and dismiss the notice.
2. In a second tab, send 12 4 8 on evening 2. That's saved. The tab can be closed.
3. In the first tab, win with 12 6 5 4, go to the next evening and send 7 7 7. Reload.

**Right answer.** There's room, so the diary has the win and both tabs' calls. README.md says that it
keeps the calls that you've sent, and without step 2 it does keep all three. The first tab's calendar
should also show 3/4 for evening 2, as the ticket's case 6 asks.

**What it did.** The first tab showed the win and its two stars, with no new notice, and no figure for
evening 2. It saved none of its calls. After the reload evenings 17 and 18 were unplayed, the total was
0 stars, and nothing had been set aside. Ladders go the same way, with no notice at any point: edit
one while storage is full, make room, and edit another evening's in a second tab. The first tab's
later edits are gone after a reload.

### 2. A double click on a calendar day changes that evening's saved ladder

**Input.** At 1280 by 800, put 4- 6- 8--- 5--- on evening 72's ladder, and don't send it. Go to
evening 1, open the calendar and double-click 72.

**Right answer.** Evening 72 opens with 4- 6- 8--- 5---, as it does after one click. README.md says
that each evening's ladder is kept, and the player pressed only a day. A double click on a hint or a
herder's name already does no harm.

**What it did.** The ladder had 4- 6- 8--- 10---, and still did after a reload. There's no undo. At
that size it happens on days 61 to 63, 71 to 73, 81 to 83 and 91 to 93. At 390 by 800, a double tap on
72 turned the first note into a 6, and a double click on evening 1's "Next evening" turned evening
2's ladder from 12 4 8 into 12 4 8 11.

### 3. A stretch cut out of the diary can lose an evening or a star, with no notice

This needs the saved text to be damaged, so few players will meet it.

**Input.** Win evening 1 with 4 10 8-- and all three guesses right. Send 12 4 8 on evening 2, and
4 11 5 on evening 3. Make one of these cuts in the text saved under "alphorn", and reload. Neither
leaves valid JSON.
- (a) Delete from evening 2's `[2,{` to just before its closing `]}]`, which leaves `…}]}],]}],[3,{…`.
- (b) Delete from `"guesses"` to just before `"alp":"ladina"`, which leaves
  `…"hints":[],"alp":"ladina","taste":"arch"}]}],[2,{…`.

**Right answer.** README.md says that a notice tells what was lost, and that damage to the guesses
costs that evening. So (a) gives a notice that part of the summer couldn't be read, and (b) starts
evening 1 afresh, with a notice that names it. Neither is damage that "can't be told from play".

**What it did.** There was no notice either time. In (a) evening 2 was unplayed. In (b) evening 1 was
kept without its guesses, and fell from three stars to two. The next save did set the text aside.

### For the owner to decide

- **A dismissed "couldn't be saved" notice doesn't come back while saving still fails.** With storage
  full, send 4 10 8 on evening 17, dismiss it, and win. Nothing says that the win wasn't saved.
- **A star that one tab has shown can be taken back.** Send 12 6 5 4 on evening 17. A second tab on
  that evening shows the win and two stars at once. A hint in the first tab, while the call is still
  crossing, makes it one. Each half of this is a rule in README.md.
- **A call that's crossing has no figure yet,** though the ticket counts every call that's been sent.
  README.md gives this as a rule, and it lasts at most 11 seconds.
- **Erasing the diary while a page is open brings back an older one.** Open evening 17 with 4 10 8
  saved, send 12 4 8, and remove "alphorn" from another tab. The figure goes back to 2/5, and the next
  call saves 4 10 8 again, without 12 4 8.
- **README.md's last limit didn't happen as it's written.** A page from before there were guesses
  (667d49a, built with today's Stet) was left open while a new one saved some. It didn't drop them. It
  said that it couldn't save, and its own later calls weren't kept.

### What else was tried, and held

- 220 random calls on 40 evenings, with guesses and hints, from two tabs by turns. The verdicts, the
  ruled-out tastes, "Best so far", the figures and the stars all agreed with a separately written model.
- A miss and a win in real time. Every oscillator was at a whole harmonic, and the verdicts, the
  answers, the chord and the end of the wait came when they were due.
- All 53,076 ways to cut one stretch out of one evening, in a diary of three. None cost another evening.
- A 4.2 MB diary of 14,000 calls. It opened in 0.7 s when whole, 1.4 s when cut short and 4.7 s with
  a bad note.
- Two entries with one number, damaged ladders, 13 odd addresses, Back to a cached page after another
  tab's win, Enter held on a hint, the note keys with nothing focused, and a full calendar on a phone.

The sound wasn't judged by ear, and no screen reader or other browser was tried.

## 2027-01-08, second review, of commit cec5601

Three more bugs, each seen in the release build in Chromium, with its emulated touch screen for the
phones. The code hasn't changed since the review above, so its three bugs are still open, and these
are numbered on from them, worst first. A dash after a note is one more beat.

### 4. On a phone, a tap on "met" or "unmet" takes a hint, and costs a star for good

**Input.** At 390 by 800, by touch, open evening 17, send 4 10 8 and skip ahead. Guess "a bowl" for
Vreni, and close her card. Tap the middle of the "unmet" in her row. Then win with 12 6 5 4.

**Right answer.** No hint is taken, and the win earns two stars. The player never touched "Hint". The
label has an outline like a button's, so it invites a tap, and a mouse click on the same spot does
nothing.

**What it did.** The row said "Listens to how a call begins", and the hint was saved. The outcome was
"In 2 calls and with 1 hint", with one star. Nothing takes a hint back. With that guess in all five
rows, at widths of 360, 390 and 430, a tap in the middle took a hint in 9 rows of 15. One that was
3 pixels higher, still inside the label, took it in all 15, and one 3 pixels lower in none. With
"just 3 notes" as the guess, it happened at tablet widths of 768 and 1,180 too.

### 5. The ladder moves under a finger, so the player gets a note that they didn't press

**Input.** By touch, with the page scrolled to the top:
- (a) At 360 by 740, with an empty ladder, press the middle of rung 8 in the first beat. Let the finger
  move one pixel sideways, and lift it.
- (b) At that size, with an empty ladder, tap the pad marked 8 three times without moving the finger.
- (c) At 390 by 800, send 12 6 5 4 on evening 17. At 7 s, rest a finger on the 6. Once the win shows,
  let it move a pixel, and lift it.

**Right answer.** (a) 8, (b) 8 8 8, and (c) 12 6 5 4. README.md says that pressing a rung blows it, and
that the next call can be shaped during the wait. At 390 wide, (a) and (b) do give those.

**What it did.** (a) 7, (b) 8 7 7, and (c) 12 12 5 4. In (a) and (b) the ladder jumps up by 19 pixels,
over half a rung, as the first note goes on. That happened at each width tried from 320 to 364, with
this machine's fonts, so a player there meets it whenever they start from an empty ladder. In (c) the
ladder jumps down by 191 pixels as the outcome appears.

### 6. After leaving in the middle of a call and coming Back, the sound is behind the picture

**Input.** On evening 17, send 4 10 8. About 2 s later, go to another page in the same tab. Wait 22 s,
and press Back.

**Right answer.** The sound and the picture agree. Either the call is over and the valley is silent, as
after a reload, or both go on from where they were, with Skip ahead on offer.

**What it did.** All five answers were already drawn, no herder was shown answering, and there was no
Skip ahead. Yet the horns went on to sound for 15 s more. After 12 6 5 4 and only 8 s away, the win
showed while the call's own notes were still sounding. Each herder was then shown answering about 8 s
before they were heard, and the sound outlasted Skip ahead by as long. Nothing saved was harmed.

### For the owner to decide

- **Enter after a click on "Hint" reveals the whole taste.** The button keeps the focus as it becomes
  "Reveal". A player who shapes a call, clicks the hint and presses Enter to send gets the second hint,
  which also freezes their marks. Likewise, Enter after a click on "Remove note" removes another.
- **A pad scrolls the page if the ladder's foot is out of sight.** At 375 by 553 by touch, or 900 by 600
  by mouse, three presses on the spot where pad 11 was gave 11 8 8.
- **The ladder and the clues can hardly be read in a high-contrast theme.** With forced colors, the
  ladder has no rungs, and any note but the chosen one is a bare number with no length. With a light
  theme the numbers on the answers vanish too. README.md says that most colors aren't checked.
- **Escape on the ladder doesn't skip ahead while a tooltip shows,** as when the mouse rests on an
  answer. It takes a second press.
- **Dragging a held note to the right can shorten it.** Press an empty beat, hold until the note has
  three beats, and drag one beat to the right. It has two.
- **The pads' letters are those of a QWERTY keyboard.** With a French one's key events, A does nothing,
  and Q blows the pad marked A. The code means the keys to be places, but the player isn't told.

### What else was tried, and held

- All hundred evenings, with four calls each. On the 97 where all four miss, the sketches had the notes
  and lengths in golden/summer.txt. No evening took over 0.1 s to open, and the evenings that share
  their tastes are just those that README.md lists.
- Every change to the page during a winning call. No fire or outcome showed early, even for a frame.
- Sixty calls of twelve notes, each skipped after a second. The audio kept time, and its nodes were
  freed. Answers played over a win and its chord didn't clip.
- Dragging out of the ladder, two fingers, two mouse buttons, a long press, and a held key that's let go
  after a click elsewhere or inside a card. No note stuck.
- A whole evening with storage refused, Back and Forward between evenings, and Back to a cached page
  after the marks had changed.
- The page and its three dialogs at nine sizes from 320 wide, including phones on their side and larger
  type. None scrolled sideways.

No real phone, screen reader or other browser was tried, and the sound wasn't judged by ear.
