# Reviews

## 2027-01-09, at 05bb5a0

I played the built site in Chromium, by keyboard and mouse, and found four bugs. None of them costs a
score or a kept way.

### Bugs, worst first

**1. A room that's entered from the workshop can lose the moves made in another tab.**

- Input: in a new browser, open `?workshop=draw`. In a second tab open `?room=training-1`, play
  RDRD and close the tab. In the first tab choose Rooms, and then Training 1.
- Right: it shows those 4 moves. README.md says that the browser remembers your moves in each
  unfinished room, and that the tab that moved last is remembered. The first tab had never shown
  this room.
- Seen: it shows the start, with 0 moves. One press of Up replaces the saved RDRD with U, with no
  warning.
- Also: play L in Loading Dock 11, and press "Copy to the workshop". In a second tab open that room,
  go on with RDUURR and close the tab. Back, in the first tab, shows 1 move where 7 are saved, and
  the next move overwrites the 7.
- With one tab: in Loading Dock 11 play DU, undo, press "Copy to the workshop" and go Back. Redo
  replays the U, though README.md says that there's nothing to redo on coming back to a room.

**2. Going Back can give a built room its old name again, and the new name is lost.**

- Input: open `?name=Old&room=built-5x6-wwwwwwfrRwwfkpwwprfwwfffwwwwww`, and then the same address
  with `name=New` in that tab. Wait 11 minutes, and go Back.
- Right: it's still called New. README.md says "Saving it or opening a link renames it, and going
  Back doesn't."
- Seen: the page calls it Old, and so does the saved list of "My rooms".
- It happens with no wait if you open six more addresses in that tab and go Back seven times, or if
  Chromium is started with `--disable-features=BackForwardCache`.
- It undoes a renaming in the workshop too. Open the Old link, copy it to the workshop, check it and
  save it as New. Load `?room=dock-1`, and go back two entries at once. It's called Old.

**3. A hint leads along the game's solution, though the player has kept their own.**

- Input: clear Loading Dock 11 by DUURRDDL, and restart. Step left, press H, and restart again.
- Right: at the start, a hint says to push down. The ticket says that hints lead along the player's
  way, and its case 1 says "After a restart, the hint is to push down." README.md says that
  positions that look the same get the same hint.
- Seen: the board is at the start with 0 moves, and shows a green arrow and "Follow the green
  arrows, and push up." That's the first push of the game's UDDURRDL. Pressing H, without moving,
  changes it to "push down".
- Following the hint does the same. From the square to the left it leads back to the start, which
  is on the player's way, and then pushes up. With no way kept, that hint does lead along the
  recorded solution.

**4. In another tab, one undo takes back only part of a drag.**

- Input: open the workshop in two tabs. In one, drag the wall brush over five squares of the top
  row, taking half a second. In the other, press Z.
- Right: all five walls go. README.md says that a drag is one change, and that a change in one tab
  can be undone in another.
- Seen: only the last wall goes.

### For the owner to decide

- **A perfect way with no bent chain is forgotten without a word.** README.md asks about this
  already. Clear Loading Dock 13 by RRDDLRULU: it earns three stars, Solution still plays the game's
  RRDDLUDRU, and the page doesn't say why. Six of the first 40 Loading Dock rooms have such a way
  (13, 20, 30, 31, 36 and 38), and so do Stockroom 3 and 4. No lesson does.
- **"Copy to the workshop" replaces the draft without asking.** Undo brings it back, but after a
  reload it's gone for good. Should it ask first?
- **Check gives up on a modest draft,** which then can't be saved. This one has four crates and is
  the size of a new draft: `######## #@...._# #.rr...# #.o..o.# #......# #_._._.# ########`.
- **Going Back to a removed room lists it again** in "My rooms".
- **A damaged "My rooms" shows as empty, with no notice.** I cut the last character off
  `gyroscope-my-rooms`. The owner has accepted this for scores, but a built room can't be had again
  without its link.

### What else I tried, and found right

- The proved rules, against a solver written separately, on 385 random drawings opened by link:
  Check's verdict and count, the board after random moves, hints that a room can't be cleared, and
  which perfect ways are kept. The perfect counts of the lessons and 48 generated rooms agree too.
- The ticket's cases 1, 2 and 7, a way kept in another tab, and a browser that blocks storage.
- Names with `&`, `#`, `%`, markup, invisible characters or 40 emoji, and cut or altered addresses.
- Drafts of the smallest and largest sizes in windows from 320 to 2,560 pixels wide, a drag that
  ends off the draft, and keys pressed while a dialog is open.
- 240 generated rooms, of which the slowest took 0.6 s. Skipping 60 rooms at once, a check of 54
  crates, 25 withdrawn checks, and a reload after 3,000 moves.

I didn't try touch, sound or any other browser.

## 2027-01-09, a second review, at 18e39de

I looked where the review above didn't: touch, sound, display settings, hosting and failures. I found
two more bugs in the built site, in Chromium. Neither costs a score or a kept way, but the first can
cost a draft. The code hasn't changed since that review, so its four bugs are still open.

### Bugs, worst first

**5. On a phone, the tap that clears a room can also press a button, which may replace the draft.**

- Input: emulate a touch screen with a window of 360 by 640. Open `?room=training-4`, and play UURR
  by tapping the square beside the keeper each time.
- Right: the room stays cleared, and shows "Room cleared" with three stars. The player only tapped
  the board, and README.md says that such a tap walks or pushes.
- Seen: the page jumps down, and the last tap presses Restart too. The board is back at its start
  with 0 moves, and the result is gone. The score is saved, but is scrolled out of sight, so it looks
  as if the winning move had failed. This happened in all 20 tries, with taps of 30 to 200 ms. It
  also happens at 393 by 659, and in Training 3 at 360 by 640.
- At 375 by 553, tapping RDRDR in Training 1 presses "On to Training 2". So a new player never sees
  their first result.
- The worst case is in a shorter window, such as 360 by 512, 375 by 500 or 320 by 480. Draw a draft,
  open `?room=training-1` and tap RDRDR. The last tap presses "Copy to the workshop", and the draft
  is replaced by Training 1. After a reload, Undo can't bring it back.
- The button depends on the window and the square. I saw none pressed at 375 by 667, 390 by 844 or
  412 by 780, or by a swipe or a mouse.
- To repeat it in a script, use `Input.dispatchTouchEvent` or `Emulation.setEmitTouchEventsForMouse`.
  `Input.synthesizeTapGesture` hides it, since in headless Chromium that didn't even click a button.

**6. In high-contrast mode, a room shows three stars whatever it has earned.**

- Input: start Chromium with `--force-high-contrast`, or emulate `forced-colors: active`, which is
  what Windows' contrast themes turn on. Clear Training 1 by DURDRDR, and open Rooms.
- Right: Training 1 shows two stars, since 7 moves beats 9 but isn't the shortest way. The lessons
  that haven't been played show none.
- Seen: the result and "Best" each show three solid stars, all alike, while the total says 2. In the
  list, the five unplayed lessons show three solid stars each. Only the open room's button is right.

### For the owner to decide

- **The letter keys do nothing on a Russian keyboard layout.** The keys in the places of A and Z,
  which send ф and я, neither move nor undo. Ctrl+Z works. Should the letters go by their places?

### What else I tried, and found right

- The ticket's cases 3 to 6.
- Touch: swipes, one that leaves the board, two fingers, a canceled touch, a tap on each square of
  the largest draft at 320 pixels wide, and a tap on a draft that has just been checked and saved.
- Sound, by the notes that are started and not by ear: it starts at the first key or swipe, a chain
  plays a rising note for each crate, and muting outlasts a reload.
- The site served from a subfolder, and its links. A worker script that's missing or slow, and going
  offline after the page has loaded.
- Full storage, which the page reports, and closing the tab just after a clearance. Going Back to a
  cached page after another tab had saved scores, ways, a room and a draft lost none of those.
- Holding N or T, double-clicking "Back to drawing", keys after the focused button is disabled, and
  shortcut letters and Ctrl+Z in a room's name. 2,800 random keys, clicks and Backs gave no error.
- About 8,000 more generated rooms, from all four zones. All were made, the slowest in a second.

Touch and high contrast were emulated. I didn't try a real phone, a screen reader or another browser.
