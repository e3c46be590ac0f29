# The Gyroscope Warehouse

A crate puzzle in which spinning wheels turn every shove through a right angle, so that one push
snakes around the room. Get every crate onto a pad, in as few moves as you can.

There are six hand-drawn lessons, and then four zones of generated rooms. A room's address, such as
`?room=snakepit-3`, gives the same room to anyone you send it to.

    stet run --watch    # serves it at http://127.0.0.1:8080
    stet release        # writes the site to site/dist

It's written in Stet, whose pages are experimental. It has only been tried in Chromium.

## Playing

Move with the arrow keys, W, A, S and D, or a swipe. Click or tap a square to walk there, or a crate
beside you to push it. A dotted line shows where each push would go, and is red if it would jam.

Z undoes, Y redoes and R restarts. H shows the next push, V plays the recorded solution, and ? has
the rest. A room gives one star for clearing it, two for taking fewer moves than its count to beat,
and three for the shortest way. Hints cost nothing.

The browser remembers your best scores and the room that you were in. A reload starts that room
again.

## The rules

- A plain crate moves the way that it's pushed. A clockwise wheel (orange) moves a quarter turn to
  the right of the push, and a counterclockwise one (blue) to the left. Each crate passes its own
  direction on to the one that it hits.
- A chain moves entirely or stays entirely still.
- Rubbing past a wall reverses a wheel's spin.
- Every room's recorded solution uses a bent chain.

The brief leaves some things open, and they're decided like this.

- **A rub** is a wheel sliding away along a wall that it was shoved against. That's the only wall
  that can be at its side as it sets off, since whatever hit it is on the other. A wheel that just
  comes to rest beside a wall keeps its spin. The new spin counts from the next push.
- **A chain that loops back** to the square that the keeper is leaving is a ring, and all of it
  moves. One that runs into its own side is a knot, and none of it does.
- **A bent chain** has a wheel that passes its turned push on to another crate. A lone wheel's swerve
  doesn't count.
- **A move** is a step or a push, however many crates it shifts. Any crate may take any pad.
- **The count to beat** is the shortest solution, plus a quarter of that, plus three.

## What's proved

These hold for every floor and every layout of crates.

- A wheel turns the push by exactly one quarter turn in its marked direction, a plain crate doesn't
  turn it, and each crate is shoved the way that the one before it goes.
- A push moves the keeper and every crate in the chain by one square, or changes nothing. It's
  refused only if the chain ends at a wall or at one of its own crates. Following a chain always
  ends, even if it loops.
- No other crate is disturbed, no crate is lost or gains or loses a wheel, no two things ever share a
  square, and nothing enters a wall.
- A spin reverses just when its crate moves while it's shoved against a wall.
- A move adds one to the count, and a blocked one adds nothing.
- Two stars or more mean fewer moves than the count to beat, and three mean no more than the
  recorded solution. Recording a score never loses a room's best or makes it worse.

**Checked on every room as it's made:** its recorded solution is played through, and the room is
refused unless that clears it and uses a bent chain. It's proved that no room can skip this check.
Counting the bends is only tested.

## What's only tested

- That the recorded solution is a shortest one. The search is compared with trying every run of
  moves on small random rooms, and then run on the first six rooms of each zone.
- That the generator finds a room. It drafts until one suits, and nothing proves that one will.
- Which squares are walls, and which square lies in each direction. The claims take those from the
  code.
- Undo, hints, walking by click, saving, and all that the page draws and says. A hint's search is
  limited, so far from the solution it may only advise you to undo.

No test listens to the sounds or watches the animations.

## The code

It's all in site/src.

| Files | What they have |
|-|-|
| grid, crates, chains, layouts, attempts, rooms, scores | The rules, with their claims |
| search, walks, hints | Finding ways |
| drafts, generator, sketches, lessons, zones, catalog | Making and naming rooms |
| game, navigation, progress, coach, commands, pointing, sounds | The state, and the input |
| board, scenery, pieces, trails, geometry | The picture of a room |
| app, topbar, panel, result, wording, dialogs, picker, help | The rest of the page |

Scores and links name a room by its seed, so a change to the generator or a recipe changes the rooms
that they refer to.

The page uses Stet's look, icons, dialog, tabs, tooltips, shortcuts, extra/undo and extra/gestures.
It leaves out toasts, since what it says about a push belongs under the board and changes with each
one.
