// Compares the page with a plain list of moves, over any mix of the things that a player can do.
import random { Rng }
import test_tabs { BrowserTab, becomes_true, css, wait }
import ./attempts { is_clear, replay }
import ./catalog
import ./grid { Cell, Direction }
import ./layouts { Layout }
import ./page_helpers { click_square, open_room, reload, shows, text_of, wait_for_room }
import ./rooms { Room }
import ./walks { moves_for_tap }
import ./zones { RoomId }

with test_tabs

type Act =
  | key(Direction)
  | click(x: Int, y: Int)
  | undo
  | redo
  | restart
  // Starts the playback and lets it show this many moves, or else stops it.
  | playback(Int)
  // Waits for one more step of a walk.
  | stride
  // Waits for any walk or playback to end.
  | rest
  | leave_and_return
  | reload

// The model keeps no boards. It only has the moves that were left after each thing that can be
// undone.
type Model {
  room: Room,
  versions: List<List<Direction>> = [[]],
  current: Int = 0,
  walk_left: List<Direction> = [],
  played_back: Int? = none,
}

fn Model.moves(self) -> List<Direction> { @versions[@current] }

fn Model.layout_after(self, moves: [Direction]) -> Layout {
  replay(@room.floor, @room.start, moves).layout
}

fn Model.is_cleared(self) -> Bool { is_clear(@layout_after(@moves()), @room.pads) }

fn Model.add_version(edit self, moves: List<Direction>) {
  @versions.truncate(@current + 1)
  @versions.push(moves)
  @current += 1
}

fn Model.start_walk(edit self, walk: [Direction]) {
  first = walk.first() else return
  longer = @moves() + [first]
  if @is_cleared() or @layout_after(longer) == @layout_after(@moves()) { return }
  @add_version(longer)
  @walk_left = walk[1..]
}

// An unfinished room is as it was left, with an undo for each move. A cleared one starts afresh.
fn Model.reopen(edit self) {
  kept: List<Direction> = if @is_cleared() { [] } else { @moves() }
  @versions = List.filled_by(kept.size + 1, count => copy kept[..count])
  @current = kept.size
}

fn Model.apply(edit self, act: Act) {
  (walk_left, was_playing_back) = (copy @walk_left, @played_back is not none)
  if act == :stride {
    if not walk_left.is_empty() { @versions[@current].push(@walk_left.remove(0)) }
    return
  }

  // Anything else ends a walk or a playback.
  (@walk_left, @played_back) = ([], none)
  match act {
    :rest => @versions[@current].extend(walk_left)
    :leave_and_return | :reload => @reopen()
    _ if was_playing_back => {}
    :key(direction) => @start_walk([direction])
    :click(x, y) => @start_walk(moves_for_tap(@room.floor, @layout_after(@moves()), Cell { x, y }))
    :undo => @current = max(@current - 1, 0)
    :redo => @current = min(@current + 1, @versions.size - 1)
    :restart => if not @moves().is_empty() { @add_version([]) }
    :playback(count) => @played_back = count
    :stride => {}
  }
}

fn perform(tab: BrowserTab, act: Act, is_playing_back: Bool) {
  match act {
    :key(direction) => tab.press(direction.name)
    :click(x, y) => click_square(tab, x, y)
    :undo => tab.press("z")
    :redo => tab.press("y")
    :restart => tab.press("r")
    :playback(count) => {
      tab.press("v")
      if not is_playing_back {
        expect becomes_true(20s, () => text_of(tab, "#moves") == "{count}")
      }
    }
    :stride => if not is_playing_back { wait(90ms) }
    :rest => wait(20s)
    :leave_and_return => for key in ["n", "p"] {
      tab.press(key)
      wait_for_room(tab)
    }
    :reload => reload(tab)
  }
}

// The third lesson is small, and its solution reverses a wheel on the fourth of its eleven moves.
const lesson = RoomId { zone: :training, number: 3 }

fn check(acts: [Act]) {
  tab = open_room(lesson.slug())
  var model = Model { room: catalog.room_for(lesson) }
  for act in acts {
    perform(tab, act, model.played_back is not none)
    model.apply(act)

    shown = if model.played_back is some(count) {
      model.room.solution[..count]
    } else {
      model.moves()[..]
    }

    expect text_of(tab, "#moves") == "{shown.size}"
    expect shows(tab, model.layout_after(shown))
    expect tab.is_enabled("Undo") == (model.current > 0)
    expect tab.is_enabled("Redo") == (model.current < model.versions.size - 1)
    expect (tab.count(css(".result")) == 1) == (model.is_cleared() and model.played_back is none)
  }
}

// The keys for the start of the solution. Random keys would seldom get as far as a rub or the end.
fn opening(moves: Int) -> List<Act> {
  catalog.room_for(lesson).solution[..moves].map(direction => Act.key(direction))
}

fn random_act(edit rng: Rng) -> Act {
  match rng.below(25) {
    0..=5 => :key(Direction.all[rng.below(4)])
    6..=9 => :click(1 + rng.below(5), 1 + rng.below(4))
    10..=12 => :undo
    13..=15 => :redo
    16 => :restart
    17..=18 => :playback(rng.below(12))
    19..=21 => :stride
    22 => :rest
    23 => :reload
    else => if rng.below(2) == 0 { :leave_and_return } else { :restart }
  }
}

// A run takes seconds in Chromium, so this has twelve seeds and not a test's 200 generated inputs.
test "the board and the count are those of the moves that remain" {
  set_time_limit(120s)
  seed = each(0..12)
  var rng = random.new(seed), acts = opening(seed)
  for _ in 0..40 { acts.push(random_act(edit rng)) }
  check(acts)
}

test "each act can interrupt a walk or a playback, and then be undone and redone" {
  set_time_limit(120s)
  under_way: List<Act> = each([:click(5, 1), :stride], [:undo, :playback(4)])
  act: Act =
    each(:key(:down), :click(1, 4), :undo, :redo, :restart, :playback(1), :leave_and_return)
  check(opening(4) + under_way + [act, :rest, :undo, :undo, :redo, :redo, :redo])
}

test "what each act leaves is there when the room is opened again" {
  set_time_limit(120s)
  acts: List<Act> = each(
    [:click(5, 1), :stride],
    [:playback(2)],
    [:undo],
    [:undo, :redo],
    [:restart],
    [:restart, :undo],
    opening(11)[4..],
    opening(11)[4..] + [:undo],
  )

  check(opening(4) + acts + [each(Act.leave_and_return, Act.reload), :undo, :redo])
}

test "a clearance can be undone, redone and restarted" {
  set_time_limit(120s)
  check(opening(11) + [:key(:down), :undo, :redo, :playback(11), :rest, :restart, :undo, :undo])
}
