# Reviews

## 2027-01-09, at 05bb5a0

I played the built site in Chromium, by keyboard and mouse, and found four bugs. None of them costs a
score or a kept way.

### Bugs, worst first

**1. A room that's entered from the workshop can lose the moves made in another tab.**

- Input: in a new browser, open `?workshop=draw`. In a second tab open `?room=training-1`, play
  RDRD and close the tab. In the first tab choose Rooms, and then Training 1.
- Right: it shows those 4 moves. README.md says that the browser remembers your moves in each
  unfinished room, and that the tab that moved last is remembered. The first tab had never shown
  this room.
- Seen: it shows the start, with 0 moves. One press of Up replaces the saved RDRD with U, with no
  warning.
- Also: play L in Loading Dock 11, and press "Copy to the workshop". In a second tab open that room,
  go on with RDUURR and close the tab. Back, in the first tab, shows 1 move where 7 are saved, and
  the next move overwrites the 7.
- With one tab: in Loading Dock 11 play DU, undo, press "Copy to the workshop" and go Back. Redo
  replays the U, though README.md says that there's nothing to redo on coming back to a room.

**2. Going Back can give a built room its old name again, and the new name is lost.**

- Input: open `?name=Old&room=built-5x6-wwwwwwfrRwwfkpwwprfwwfffwwwwww`, and then the same address
  with `name=New` in that tab. Wait 11 minutes, and go Back.
- Right: it's still called New. README.md says "Saving it or opening a link renames it, and going
  Back doesn't."
- Seen: the page calls it Old, and so does the saved list of "My rooms".
- It happens with no wait if you open six more addresses in that tab and go Back seven times, or if
  Chromium is started with `--disable-features=BackForwardCache`.
- It undoes a renaming in the workshop too. Open the Old link, copy it to the workshop, check it and
  save it as New. Load `?room=dock-1`, and go back two entries at once. It's called Old.

**3. A hint leads along the game's solution, though the player has kept their own.**

- Input: clear Loading Dock 11 by DUURRDDL, and restart. Step left, press H, and restart again.
- Right: at the start, a hint says to push down. The ticket says that hints lead along the player's
  way, and its case 1 says "After a restart, the hint is to push down." README.md says that
  positions that look the same get the same hint.
- Seen: the board is at the start with 0 moves, and shows a green arrow and "Follow the green
  arrows, and push up." That's the first push of the game's UDDURRDL. Pressing H, without moving,
  changes it to "push down".
- Following the hint does the same. From the square to the left it leads back to the start, which
  is on the player's way, and then pushes up. With no way kept, that hint does lead along the
  recorded solution.

**4. In another tab, one undo takes back only part of a drag.**

- Input: open the workshop in two tabs. In one, drag the wall brush over five squares of the top
  row, taking half a second. In the other, press Z.
- Right: all five walls go. README.md says that a drag is one change, and that a change in one tab
  can be undone in another.
- Seen: only the last wall goes.

### For the owner to decide

- **A perfect way with no bent chain is forgotten without a word.** README.md asks about this
  already. Clear Loading Dock 13 by RRDDLRULU: it earns three stars, Solution still plays the game's
  RRDDLUDRU, and the page doesn't say why. Six of the first 40 Loading Dock rooms have such a way
  (13, 20, 30, 31, 36 and 38), and so do Stockroom 3 and 4. No lesson does.
- **"Copy to the workshop" replaces the draft without asking.** Undo brings it back, but after a
  reload it's gone for good. Should it ask first?
- **Check gives up on a modest draft,** which then can't be saved. This one has four crates and is
  the size of a new draft: `######## #@...._# #.rr...# #.o..o.# #......# #_._._.# ########`.
- **Going Back to a removed room lists it again** in "My rooms".
- **A damaged "My rooms" shows as empty, with no notice.** I cut the last character off
  `gyroscope-my-rooms`. The owner has accepted this for scores, but a built room can't be had again
  without its link.

### What else I tried, and found right

- The proved rules, against a solver written separately, on 385 random drawings opened by link:
  Check's verdict and count, the board after random moves, hints that a room can't be cleared, and
  which perfect ways are kept. The perfect counts of the lessons and 48 generated rooms agree too.
- The ticket's cases 1, 2 and 7, a way kept in another tab, and a browser that blocks storage.
- Names with `&`, `#`, `%`, markup, invisible characters or 40 emoji, and cut or altered addresses.
- Drafts of the smallest and largest sizes in windows from 320 to 2,560 pixels wide, a drag that
  ends off the draft, and keys pressed while a dialog is open.
- 240 generated rooms, of which the slowest took 0.6 s. Skipping 60 rooms at once, a check of 54
  crates, 25 withdrawn checks, and a reload after 3,000 moves.

I didn't try touch, sound or any other browser.
