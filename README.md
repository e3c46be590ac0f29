# The Gyroscope Warehouse

This web page is for fans of crate puzzles. You play a keeper, who has to push every crate onto a
pad in as few moves as possible. Some crates hold a spinning wheel that turns a shove through a
right angle, so one push can snake around the room.

There are six hand-drawn lessons, and then four zones of generated rooms. In the workshop you can
build a room of your own and send it as a link. The game is written in Stet, whose pages are
experimental, and it has only been tried in Chromium.

## Clear your first room

Start the game.

    stet run --watch

1. Open http://127.0.0.1:8080/?room=training-1. A dotted line shows where a push would go.
2. Press the right arrow key. The line under the board says "11 crates moved round 5 bends."
3. Press down, right, down and right. The page says "Room cleared" and "5 moves. It can't be done in
   fewer.", and gives you three stars.
4. Press Enter to go on to the next lesson.

`stet release` writes the finished site to site/dist.

## Rules that must always hold

Throughout, † marks the owner's decision on a question that SPEC.md left open.

**Pushes.** The crates that one push shoves are a *chain*.

1. A plain crate moves the way that it's shoved. A clockwise wheel (orange) moves exactly a quarter
   turn to the right of the shove, and a counterclockwise one (blue) to the left. Each crate passes
   its own direction on to the one that it hits.
2. A push moves the keeper and the whole chain by one square, or changes nothing. It's refused just
   when the chain ends at a wall, or runs into its own side as a *knot*. A chain that loops back to
   the square that the keeper is leaving is a *ring*, and it moves.†
3. A wheel reverses just when it *rubs*, which is to slide away along a wall that it was shoved
   against. The new spin counts from the next push. A wheel that only comes to rest beside a wall
   keeps its spin.†
4. A push disturbs no other crate. No crate is lost, or gains or loses a wheel. No two things share
   a square, and nothing enters a wall.
5. A step or a push is one move, however many crates it shifts, and a blocked one is none. The
   board, its spins and the numbers of pushes and bends always match the counted moves.

**Rooms and scores.** Any crate may take any pad.

6. Every room has a recorded solution, which clears it with no move blocked and uses a *bent chain*.
   That's one in which a wheel passes its turned push on to another crate, so a lone wheel's swerve
   doesn't count. A room may also have ways that use none.†
7. No run of moves clears a room in fewer than its recorded solution, which is its *perfect count*.
8. Clearing a room earns one star, taking fewer moves than its count to beat earns two, and the
   perfect count earns three. The count to beat is the perfect count, plus a quarter of that rounded
   down, plus three.
9. A room's best score gives way only to one with fewer moves, and recording it changes no other's.
10. A hint says that a room can't be cleared only if no run of moves would clear it. Once a hint's
    way meets the recorded solution, the rest of it is the rest of that solution.
11. A player's way is saved, and becomes the recorded solution, only if it meets rule 6 in the
    perfect count. That changes nothing else about the room, or the stars that a count earns.

**Built rooms.** A *draft* is a drawing in the workshop, and Check decides whether it's a room.

12. When Check gives a reason for refusing a draft, that reason is true and is the first that
    applies. Any count that it gives is the shortest.
13. A room that passes has the draft's walls, pads, crates and keeper, each on its square.
14. The room's part of a link reads back as the drawing that it was made from, under any name that
    can be saved. So no two drawings share a link or a score.
15. "My rooms" never lists a drawing twice. A new room goes last, a renamed one keeps its place, and
    adding, renaming or removing one changes no other.

**Links and scores that people already have.**

16. An address, such as `?room=snakepit-3`, always gives the same room to everyone. Scores and links
    name a room by its seed, so don't change the generator or a recipe. Changing a decision in rule
    2, 3 or 6 would also change the generated rooms, and what Check passes.
17. Check's limit is never lowered, since links that have been sent would then be refused.

## The other rules

### Playing

- You move with the arrow keys, with W, A, S and D, or by a swipe. Click or tap a square to walk
  there, or a crate beside you to push it. A push's dotted line is red if it would jam.
- Z undoes, Y redoes and R restarts. H gives a hint, which shows the next push and costs nothing. V
  starts the *playback* of the recorded solution, and ? lists the rest. Letter keys go by the
  letter, and not by its place on the keyboard.†
- One undo takes back a move, a whole walk or a restart. Undo goes back at most 10,000 steps. It
  takes about 7 MB for 1,000 moves and 330 MB for 10,000, growing with their square.
- During the playback, a move, an undo, a redo or a restart only stops it. Leaving a room ends any
  walk, playback or search for a hint in it.
- A hint finds a way wherever a walk leads back to the recorded solution, and positions that look
  the same get the same hint. Its search is limited, so after a stray push it may advise you to undo
  though a long way remains.
- When a room or a trial is cleared, its result scrolls into view. A tap on the board or the draft
  never presses a button, even one that the page scrolls under the finger.
- In high-contrast mode, a star that isn't earned is hollow.

### What the browser remembers

- It keeps your best scores, your moves in each unfinished room, and your last room, which the bare
  address opens. A cleared room starts afresh.
- However you come to a room, it shows the moves of whichever tab last moved there. The last 200 can
  be undone one at a time, and there's nothing to redo. Choosing the room that's already open takes
  up any moves that another tab has saved, and otherwise changes nothing.
- A browser that's killed can lose the last minute's scores and moves. If the saved scores or "My
  rooms" are damaged, the game starts with none, and keeps the old text under a key that the page
  never shows. That's all the care they get.†

### Your own solution

- If your counted moves in any room meet rule 11, they become its solution at once, in every tab of
  that browser. The playback says that they're yours, and hints lead along them. A perfect way with
  no bent chain earns its three stars, and isn't kept.†
- Only a later such way replaces yours, and never a trial, the playback, or an undo or redo back to
  an earlier clearance.
- A hint is withdrawn when the solution changes, but a playback goes on as it began.
- If a kept way is damaged or breaks rule 11, the game's solution is shown. No score or other way is
  lost.
- If the browser won't save a way, the page says so, and it's lost by the next reload.

### The workshop

The list of rooms opens the workshop with the last draft. "Copy to the workshop" opens it with a
room's start, and doesn't ask before it replaces the draft.†

- A draft is 4 to 12 squares wide and 3 to 10 high, counting its fixed outer wall. Resizing adds or
  takes away squares at the right and the bottom.
- Choose a brush, and click, tap or drag. Or choose with 1 to 7, aim with the arrow keys and press
  Space. Z undoes, Y redoes, T tries the draft and C checks it.
- A pad goes under a crate or the keeper, and they go on top of a pad. Wall and floor replace all
  that's on a square. Placing the keeper moves the one that's there.
- Every change can be undone and redone, and a drag is one change. A reload keeps the draft, but not
  its undo. Tabs share the draft, and one can undo another's change, though it may undo a drag a
  square at a time.†
- As text, a draft has one line for each row. `#` is wall, `.` floor, `_` a pad, `@` the keeper and
  `+` the keeper on a pad. `o` is a plain crate, `r` a clockwise wheel and `l` a counterclockwise
  one, and `O`, `R` and `L` are those on pads. Space around the text and its lines is ignored, and
  bad text is refused with the reason.
- Any draft with a keeper can be played as a *trial*, which has no score, hint or solution, and
  whose moves aren't remembered. One that starts with no crate off a pad isn't cleared before its
  first push.

Check passes a draft and shows its shortest count, or refuses it for one of these reasons, in this
order. An edit withdraws its answer, whether given or on its way.

1. There's no keeper.
2. The numbers of crates and pads differ.
3. There are no crates, or all are already on pads.
4. It can't be cleared.
5. No shortest way uses a bent chain. Where ways tie, one with a bent chain is enough, and is the
   one recorded.

Check may instead say that there's too much to search. Its limit is 300,000 positions on every
machine, and it stands though it gives up on some modest drafts.† If the first shortest way has no
bent chain, it searches again with the same limit. A fast desktop reaches the limit in half a second
with ten crates and under two with sixty, using 180 to 300 MB. The game's rooms need at most a tenth
of it.

### Saving and sending a room

- A draft that passes can be saved under a name of up to 40 Unicode code points, and a blank one
  shows as "Untitled room". Its link holds the whole room, but not your way through it.
- A built room plays like any other, but its stars don't count toward the total. It's checked each
  time that it's opened. If a link is damaged or refused, or an address names no room, the page says
  why.
- Rooms that are saved or opened by link are listed under "My rooms". Next and previous follow that
  list, and stop at its ends.
- A drawing goes by its latest name. Saving it or opening a link that has a name renames it, and
  Back and Forward never do. A link renames only if the browser says that it was opened, and not if
  it calls that a reload or a restored tab, or doesn't say.
- Removing a room asks first. A room that's removed or renamed keeps its score, its moves and your
  way. Going Back to a removed room may list it again.†

## What's proved, and what's only tested

This runs every proof and test, in about six minutes.

    stet prove --thorough && stet test --thorough --scripts

**Rules 1 to 15 are proved,** for every floor and every layout of crates, apart from the gaps in the
table. Most of the claims rest on plays.stet, which says what a legal move is. What the page draws
and says, when it applies each rule, and what the browser saves and gives back are only tested. Nor
do the proofs rule out that the game stops with an error.

| Rule | What's only tested |
|-|-|
| 5 | Undo, redo, restart, a walk and the playback leave the right moves, played from this room's start. |
| 10 | A hint finds a way that clears the room, and shows the right part of it. |
| 11 | Every way that meets the rule is accepted, and the playback and hints are then given it. |
| 12 | Check doesn't give up too soon. |
| 14 | A link arrives with its room and name unchanged, and is refused if it's cut short. |

Rule 6 holds because it's checked on every room as it's made, and on a player's way before it's
used. The solution is played through, and a lesson is also searched for a shorter one. Whatever
fails is refused. What's proved is that no room can skip these checks, and that a bend is counted
only where a wheel passed the push on at a right angle.

Some smaller facts are proved too. Following a chain always ends, even if it loops. Each direction
leads to the square on that side. A square is wall unless it has been opened, and opening one
changes no other. A way is saved under a name that no other room has, and its letters read back as
the same moves. The step that lists a room as you come to it never renames one.

**Nothing else is proved.** These are the main tests of the rest.

- For rules 16 and 17, tests pin Check's limit, the recipes, every lesson, and the first 24 rooms
  and the last of each other zone. A change that spared those could still change another room, and
  nothing proves that the generator always finds one.
- Undo, redo, restart, walks, the playback and reloads are compared with a plain list of moves, in
  twelve random mixes. None reaches the limit of undo.
- Eleven routes into a room are each tried with a second tab. Renaming is tried in mixes of links,
  saves, reloads and jumps through the history.
- Every perfect way of four rooms is tried as the solution, with its hints.
- Check is compared with a slow model on 400 small drawings, and passes copies of the lessons and of
  six rooms from each other zone. Every edit checks that the draft keeps its outer wall and has at
  most one keeper.
- Chromium measures the wheels' marks, the stars in three themes, and the page's fit at widths from
  320 pixels. Taps are compared with clicks in 24 small windows. Touch and high contrast are
  emulated.

No test listens to the sounds, or watches any animation but a wheel's rotor.

## The code

The code is in site/src. The scripts in test/ try the built site, through test/chromium.py.

| Files | What they have |
|-|-|
| grid, crates, chains, layouts, attempts, timelines, rooms, scores | The rules, with their claims, and undo |
| search, walks, hints | Finding ways |
| plays, likeness, proofs/search | What legal play is, and why the search misses none of it |
| candidates, generator, sketches, lessons, zones, catalog | Making and numbering rooms |
| squares, drawings, edits, checks, links, collections | Drawing, checking, linking to and listing built rooms |
| address, navigation | Reading the address, and changing it |
| arrival, naming | The rules for coming to a room, and for its name |
| current, game, playback, effects, coach, workshop | The state of play, and of the draft |
| bookkeeping, progress | Saving and scoring |
| commands, pointing, sounds, copying | Input, sound and the clipboard |
| board, scenery, pieces, trails, geometry | The picture of a room |
| panel, result | What goes with the board |
| easel, bench, report, transcript | The workshop's picture, controls, verdict and text |
| captions, undo_buttons, wording | Shared views and sentences |
| app, topbar, trouble, dialogs, picker, my_rooms, help | The rest of the page |
| page_helpers.tests, rooms_as_text.tests | Test helpers that drive the page, and that spell out rooms |

In the code, a room that comes with the game is *numbered*, and *own* means the player's. A built
room is named by its size and a letter for each square, as in
`?name=Ring&room=built-5x4-wwwwwwKrfwwRRfwwwwww`, and squares.stet has the letters. A player's way
is stored as letters, such as `DUURRDDL`, under `gyroscope-way-` and the room's part of its address.

The page uses Stet's look, icons, dialog, tabs, toasts, tooltips, shortcuts, extra/undo and
extra/gestures. Its line about each push isn't a toast, since that belongs under the board. It
leaves out extra/data_table, since "My rooms" is a list of buttons in a fixed order, and
extra/zoomable, since a drag on the draft has to paint and the largest one fits a phone.
