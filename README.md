# The Gyroscope Warehouse

A crate puzzle in which spinning wheels turn every shove through a right angle, so that one push
snakes around the room. Get every crate onto a pad, in as few moves as you can.

There are six hand-drawn lessons, and then four zones of generated rooms. A room's address, such as
`?room=snakepit-3`, gives the same room to anyone you send it to. There's also a workshop, where you
can build a room of your own and send it as a link.

    stet run --watch    # serves it at http://127.0.0.1:8080
    stet release        # writes the site to site/dist

It's written in Stet, whose pages are experimental. It has only been tried in Chromium.

## The owner's decisions

The brief left these open, and the owner has settled them. Changing any of the first three would
change the generated rooms and what Check passes, and so what people's scores and links refer to.

- **Not every slide along a wall is a rub.** A wheel reverses only if the wall is beside the square
  that it leaves. One that slides up alongside a wall and stops there keeps its spin.
- **A ring moves,** since the keeper is leaving the square that it needs.
- **A room needn't need its bent chain.** The recorded solution always has one, but some rooms can
  also be cleared without.
- **Scores get no more care than this.** A browser that's killed can lose the last minute's scores
  and moves. If the saved scores are damaged, the game starts with none, and keeps the old text under
  another key that the page never shows.
- **A damaged "My rooms" gets the same care** as damaged scores.
- **A perfect way with no bent chain** earns three stars, and doesn't become the solution.
- **"Copy to the workshop" doesn't ask first,** though it replaces the draft.
- **Check's limit stands,** though it gives up on some modest drafts.
- **Going Back to a removed room may list it again.**
- **Another tab may undo a drag a square at a time.**
- **Letter keys go by the letter,** and not by its place on the keyboard.

## Playing

Move with the arrow keys, W, A, S and D, or a swipe. Click or tap a square to walk there, or a crate
beside you to push it. A dotted line shows where each push would go, and is red if it would jam.
When a room or a trial is cleared, its result scrolls into view. A tap on the board or the draft
never presses a button, even one that the page scrolls under the finger.

Z undoes, Y redoes and R restarts. H shows the next push, V plays the recorded solution, and ? has
the rest. A room gives one star for clearing it, two for taking fewer moves than its count to beat,
and three for the shortest way. In high-contrast mode, a star that isn't earned is hollow. Hints cost
nothing.

The browser remembers your best scores, the room that you were in, and your moves in each room that
you haven't finished. However you come to one, it shows the moves that any tab last saved. The last
200 can be undone one at a time, and there's nothing to redo. A cleared room starts afresh. If two
tabs play the same room, the one that moved last is remembered. Choosing the room that's already
open takes up any moves that another tab has saved, and otherwise changes nothing.

**Your own solution.** Clear a room in its perfect count, with a bent chain, and your counted moves
become its recorded solution in that browser, at once and in every tab. Solution plays them and says
that they're yours, and hints lead along them. That goes for lessons, generated rooms and built ones.

- A later such way replaces it. Nothing else does: not a slower clearance, a perfect one with no bent
  chain, a trial, the playback, or an undo or redo that brings back an earlier clearance.
- On the recorded solution, a hint leads along it, wherever it was asked for. So does one that walks
  back onto it.
- A hint is withdrawn when the solution changes. A playback that's under way goes on as it began.
- A built room keeps its way when it's renamed or removed, and its link doesn't carry it.
- A kept way is played through before it's used. If it's damaged, or isn't such a way, the game's
  solution is shown. No score is lost, and nor is any other room's way.
- If the browser won't save a way, the page says so, and it's lost at the next reload if not before.

## The rules

- A plain crate moves the way that it's pushed. A clockwise wheel (orange) moves a quarter turn to
  the right of the push, and a counterclockwise one (blue) to the left. Each crate passes its own
  direction on to the one that it hits.
- A chain moves entirely or stays entirely still.
- Rubbing past a wall reverses a wheel's spin.
- Every room's recorded solution uses a bent chain.

The brief leaves some things open, and they're decided like this.

- **A rub** is a wheel sliding away along a wall that it was shoved against. That's the only wall
  that can be at its side as it sets off, since whatever hit it is on the other. A wheel that just
  comes to rest beside a wall keeps its spin. The new spin counts from the next push.
- **A chain that loops back** to the square that the keeper is leaving is a ring, and all of it
  moves. One that runs into its own side is a knot, and none of it does.
- **A bent chain** has a wheel that passes its turned push on to another crate. A lone wheel's swerve
  doesn't count.
- **A move** is a step or a push, however many crates it shifts. Any crate may take any pad.
- **One undo** takes back a move, a whole click-walk or a restart. During the playback, a move, an
  undo, a redo or a restart only stops it.
- **Leaving a room** ends any walk, playback or search for a hint in it.
- **The count to beat** is the shortest solution, plus a quarter of that, plus three.

## The workshop

It opens from the list of rooms with the last draft, or from any room with a copy of its start.

**Drawing.** A draft is 4 to 12 squares wide and 3 to 10 high, counting its fixed outer wall. Choose
a brush, and click, tap or drag. Or choose with 1 to 7, aim with the arrow keys and press Space.
Z undoes, Y redoes, T tries the draft and C checks it.

- A pad goes under a crate or the keeper, and they go on top of a pad. Wall and floor replace all
  that's on a square. Placing the keeper moves the one that's there.
- Resizing adds or takes away squares at the right and the bottom.
- Every change can be undone and redone, and a drag is one change. A reload keeps the draft, but not
  its undo. Tabs share the draft, and a change in one can be undone in another.
- As text, a draft has one line per row: `#` wall, `.` floor, `_` pad, `@` keeper, `+` keeper on a
  pad, `o` plain crate, `r` clockwise, `l` counterclockwise, and `O`, `R` and `L` for crates on
  pads. Space around the text and its lines is ignored. Bad text is refused with the reason.

**Trying.** Any draft with a keeper can be played, with no score, hint or solution. Its moves aren't
remembered. One that starts with no crate off a pad doesn't count as cleared before its first push.

**Checking.** Check passes a draft and shows its shortest count, or gives the first of these reasons.

1. There's no keeper.
2. The numbers of crates and pads differ.
3. There are no crates, or all are already on pads.
4. It can't be cleared.
5. No shortest way uses a bent chain. Where ways tie, one with a bent chain is enough, and is the one
   recorded.

If there's too much to search, it says so. The limit is 300,000 positions, on every machine. A fast
desktop gets there in half a second with ten crates and under two with sixty, using 180 to 300 MB.
If the first shortest way that it finds has no bent chain, a second search with the same limit looks
for one that has. The game's own rooms need at most a tenth of the limit. Never lower it, since links
that have been sent would be refused. An edit withdraws the answer, whether given or on its way.

**Sending.** A draft that passes can be saved, with a name of up to 40 characters, and gets a link
that holds the whole room. It plays like any other, but its stars don't count toward the total.

- A built room is checked each time that it's opened. If its link is damaged or refused, or an
  address names no room, the page says why. The bare address goes on from the last room.
- Rooms that are saved or opened by link are listed under "My rooms", oldest first. Next and previous
  follow that list, and stop at its ends.
- The same drawing is one room with one score, under its latest name. Saving it or opening a link
  renames it, and Back and Forward never do. A name's characters are Unicode code points, and a
  blank one shows as "Untitled room".
- The page relies on the browser to say that a link was opened. Where it doesn't, the listed name
  stays. So a link doesn't rename its room if the browser calls it a reload or a restored tab, or
  doesn't say how the page was reached. Saving the room in the workshop always does.
- Removing a room asks first. Its score and moves are kept, in case its link is opened again.

## What's proved

These hold for every floor and every layout of crates. They're about the game's rules: what the page
draws and says, when it applies each rule, and what the browser saves and gives back are only tested.
Nor do the proofs rule out that the game stops with an error. plays.stet says what a legal move is,
and most of the claims rest on it.

**A push**

- A wheel turns the push by exactly one quarter turn in the direction of its spin, a plain crate
  doesn't turn it, and each crate is shoved the way that the one before it goes.
- A push moves the keeper and every crate in the chain by one square, or changes nothing. It's
  refused just when the chain ends at a wall or at one of its own crates. Following a chain always
  ends, even if it loops.
- No other crate is disturbed, no crate is lost or gains or loses a wheel, no two things ever share a
  square, and nothing enters a wall.
- A spin reverses just when its crate moves while it's shoved against a wall.
- Each direction leads to the square on that side. A square is wall unless it has been opened, and
  opening one changes no other.

**The board and the count**

- A move adds one to the count, and a blocked one adds nothing.
- The board, its spins and the numbers of pushes and bends always match the counted moves, whatever
  undo, redo, restart, a walk or the playback has done. It's only tested that those commands leave
  the right moves, and that the moves are played from this room's start.

**Searches and scores**

- No run of moves clears a room in fewer than its recorded solution. That covers the lessons, every
  generated room and every built one.
- Three stars mean no more moves than the recorded solution, so nobody can do it in fewer. Two or
  more mean fewer than the count to beat, which is worked out as above.
- A hint says that a room can't be cleared only if no run of moves would clear it.
- Once the way that's found for a hint meets the recorded solution, the rest of it is the rest of
  that solution. That it clears the room, and which part of it the page shows, are only tested.
- Recording a score keeps a room's best unless the new one has fewer moves, and changes no other
  room's.

**Your own solution**

- Your way becomes the solution only if it clears the room in the perfect count, with a bent chain
  and no move blocked. That every such way is accepted is only tested.
- It changes nothing else about the room: not its floor, pads or start, its count to beat, or the
  stars that a count earns.
- Only such a way is saved, under a name that no other room has, and its letters read back as the
  same moves. That Solution and hints are then given it is only tested.

**Built rooms**

- When Check gives one of its five reasons, that reason is true, and is the first that applies. Any
  count that it gives is the shortest.
- Check may instead say that there's too much to search. That it doesn't give up too soon is only
  tested.
- A room that passes has the drawing's walls, pads, crates and keeper, each on its square.
- The room's part of a link reads back as the drawing that it was made from, under any name that can
  be saved, so no two drawings share a link or a score. It's only tested that a link arrives with its
  room and name unchanged, and is refused if it's cut short.
- "My rooms" never lists a drawing twice. Adding one puts it last, renaming one keeps its place, and
  neither those nor removing one changes any other. The step that lists a room as you come to it
  never renames one.

## What's checked on every room as it's made

Its recorded solution is played through. The room is refused unless no move is blocked, every crate
ends on a pad, and some push has a bent chain. That goes for a built room too, whether it was saved
or came by link, and for a player's own way, where a refusal leaves the game's. A lesson is also
searched, and refused if it has a shorter solution. It's proved that no room can skip these checks,
and that a bend is counted only where a wheel passed the push on to another crate at a right angle.

## What's only tested

- **A wheel's mark.** Its arrows are measured in Chromium, on the board, after a rub and in the
  legend. test/wheels.py also measures its color, its arrowheads and its rotor on the built site.
- **That just the earned stars look solid.** test/stars.py reads them from pictures of the built
  site, in the usual colors and in emulated light and dark contrast themes.
- **That an address keeps its room.** The walls, crates, pads, keeper and shortest count are pinned
  for every lesson, and for the first 24 rooms and the last of each other zone. So are the recipes.
  The first room of each zone is read back from the page. A change to the generator that spared all
  of those could still change another room.
- **Undo, redo, restart and coming back to a room.** The page is compared with a plain list of moves
  after each step of twelve random mixes of them with keys, click-walks, the playback, reloads and
  changes of room. Undo goes back at most 10,000 steps, which no test reaches. Its memory grows with
  the square of the moves: about 7 MB for 1,000 in one room, and 330 MB for 10,000.
- **That a room has the moves that any tab last saved.** Eleven routes into it are each tried with a
  second tab. test/returning.py has the two that need a browser's real history.
- **That only a link or a save renames a room.** test/naming.py mixes those with reloads and jumps
  through the history, with and without the browser's cache of pages.
- **That the generator finds a room.** It drafts until one suits, and nothing proves that one will.
- **That a hint finds a way, and that following it clears the room.** It finds one wherever a walk
  leads back to the recorded solution, and positions that look the same get the same hint. Its
  search is limited, so after a stray push it may advise you to undo though a long way remains.
- **That a damaged way costs nothing else,** that tabs share their ways, and what the line under the
  board calls each. Every perfect way of four rooms is tried as the solution, with its hints.
- **That Check passes what it should.** It's compared with a slow model on 400 small drawings, and
  passes copies of the lessons and of six rooms from each other zone, with a tenth of its limit.
- **The workshop:** what each brush and a resize leave, reading text, undo, trials, and that an edit
  withdraws Check's answer. That a draft keeps its outer wall and has at most one keeper is checked
  at every edit.
- **That a tap presses no button.** Taps are compared with clicks, in 20 small windows for rooms and
  trials and in four for the draft. The touch screen is emulated.
- **That the page fits its window,** at widths from 320 pixels, with a mouse or a finger.
- Reading a lesson from its drawing, walking by click, saving, and all else that the page draws and
  says.

No test listens to the sounds, or watches any animation but the rotor's.

    stet prove --thorough && stet test --thorough --scripts    # checks all of this

## The code

It's all in site/src, apart from the scripts in test/, which try the built site in Chromium.

| Files | What they have |
|-|-|
| grid, crates, chains, layouts, attempts, rooms, scores | The rules, with their claims |
| search, walks, hints | Finding ways |
| plays, likeness, proofs/search | What legal play is, and why the search misses none of it |
| candidates, generator, sketches, lessons, zones, catalog | Making and naming rooms |
| squares, drawings, edits, checks, links, collections | Built rooms: drawing, checking, naming and listing them |
| current, game, timelines, bookkeeping, playback, effects, workshop, address, arrival, naming, navigation, progress, coach, commands, pointing, sounds, copying | The state, and the input |
| board, scenery, pieces, trails, geometry | The picture of a room |
| easel, bench, report, transcript | The workshop's picture, controls, verdict and text |
| app, topbar, panel, captions, undo_buttons, result, trouble, wording, dialogs, picker, my_rooms, help | The rest of the page |

Scores and links name a room by its seed, so a change to the generator or a recipe changes the rooms
that they refer to. A built room is named by its size and a letter for each square, as in
`?name=Ring&room=built-5x4-wwwwwwKrfwwRRfwwwwww`, and squares.stet has the letters. A player's
way is stored as letters, such as `DUURRDDL`, under `gyroscope-way-` and the room's name.

The page uses Stet's look, icons, dialog, tabs, toasts, tooltips, shortcuts, extra/undo and
extra/gestures. What it says about a push isn't a toast, since that belongs under the board and
changes with each one. It leaves out extra/data_table, since "My rooms" is a list of buttons in a
fixed order, and extra/zoomable, since a drag on the draft has to paint and the largest one fits a
phone.
