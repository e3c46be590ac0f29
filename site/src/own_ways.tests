// A player's perfect way becomes the room's solution.
import test_tabs { BrowserTab, becomes_true, css, open_tab, role, wait }
import ./grid { Direction }
import ./page_helpers {
  check_draft, click_square, keeper_in, my_rooms_in, open_draft, open_link, open_room, play, reload,
  save_as, text_of, visit, wait_for_room,
}
import ./rooms_as_text { tied_room, two_way_room }

with test_tabs

type Solution = game(Text) | own(Text)

const own_line = "This is your own solution. Your moves so far are kept."
const game_line = "This is the recorded solution. Your own moves are kept."

// Follows a playback that has just begun to its end, and reads its moves off the board.
fn follow_playback(tab: BrowserTab) -> Solution {
  line = text_of(tab, ".commentary")
  expect line == own_line or line == game_line
  var letters = "", keeper = keeper_in(tab)
  for count in 1..=(text_of(tab, "#perfect").to_int() else panic("there's no count")) {
    expect becomes_true(5s, () => text_of(tab, "#moves") == "{count}")
    expect text_of(tab, ".commentary") == line
    now = keeper_in(tab)
    step = Direction.all.first_where(it => keeper.next(it) == now) else panic("that's no step")
    letters.push_char(step.letter)
    keeper = now
  }

  expect tab.count(css(".board.cleared")) == 1
  expect becomes_true(5s, () => tab.is_visible("Solution"))
  if line == own_line { :own(letters) } else { :game(letters) }
}

fn solution_in(tab: BrowserTab) -> Solution {
  tab.click("Solution")
  follow_playback(tab)
}

// Plays these moves from the room's start, and returns the stars that they earn.
fn clear(tab: BrowserTab, letters: Str) -> Int {
  tab.press("r")
  play(tab, letters)
  tab.count(css(".result .earned"))
}

test "a perfect way is the solution at once, after a reload and after another room" {
  set_time_limit(120s)
  tab = open_room("dock-11")
  expect solution_in(tab) == :game("UDDURRDL")
  expect clear(tab, "DUURRDDL") == 3 and solution_in(tab) == :own("DUURRDDL")
  reload(tab)
  expect solution_in(tab) == :own("DUURRDDL")
  tab.click("Choose a room")
  tab.click(role(:tab, "Training"))
  tab.click("Training 1, 0 stars")
  wait_for_room(tab)
  expect solution_in(tab) == :game("RDRDR")
  tab.back()
  wait_for_room(tab)
  expect solution_in(tab) == :own("DUURRDDL")
}

test "a later perfect way replaces the earlier, and a slower one doesn't" {
  set_time_limit(120s)
  tab = open_room("dock-11")
  expect clear(tab, "DUURRDDL") == 3
  expect clear(tab, "DUUDRRDL") == 3 and solution_in(tab) == :own("DUUDRRDL")
  expect clear(tab, "LRDUURRDDL") == 2 and solution_in(tab) == :own("DUUDRRDL")
  reload(tab)
  expect solution_in(tab) == :own("DUUDRRDL") and text_of(tab, "#best") == "Best: 8 moves"
  expect text_of(tab, ".scoreboard dd") == "0 | 13 | 8 | 0/3"
}

test "the playback doesn't make the game's way the player's, and making its moves does" {
  set_time_limit(120s)
  tab = open_room("dock-11")
  expect solution_in(tab) == :game("UDDURRDL")
  expect clear(tab, "LRDUURRDDL") == 2 and solution_in(tab) == :game("UDDURRDL")
  expect clear(tab, "UDDURRDL") == 3 and solution_in(tab) == :own("UDDURRDL")
}

test "moves that were blocked or undone aren't kept" {
  set_time_limit(120s)
  tab = open_room("training-1")
  play(tab, "LU")
  tab.press("z")
  play(tab, "RDDRR")
  expect solution_in(tab) == :own("RDDRR")
}

test "a click-walk is kept as its steps, with the moves from before a reload" {
  set_time_limit(120s)
  tab = open_room("training-1")
  play(tab, "R")
  reload(tab)
  click_square(tab, 2, 6)
  wait(1s)
  play(tab, "RR")
  expect solution_in(tab) == :own("RDDRR")
}

test "undoing back to an earlier clearance doesn't bring back its way" {
  set_time_limit(120s)
  tab = open_link(two_way_room, "Two")
  expect clear(tab, "UDD") == 3 and clear(tab, "DUU") == 3
  for key in ["z", "z", "z", "z", "z", "y"] { tab.press(key) }
  expect tab.count(css(".result")) == 1 and solution_in(tab) == :own("DUU")
}

test "a perfect way with no bent chain earns its stars, and leaves the solution as it was" {
  set_time_limit(120s)
  tab = open_link(tied_room, "Tie")
  expect clear(tab, "RDD") == 3 and solution_in(tab) == :game("DRD")
  expect clear(tab, "DRD") == 3 and clear(tab, "RDD") == 3
  reload(tab)
  expect solution_in(tab) == :own("DRD")
}

test "a built room keeps its way through a renaming and a removal, but not a trial's" {
  set_time_limit(120s)
  tab = open_draft(two_way_room)
  link = save_as(tab, "First")
  tab.click("Play it")
  wait_for_room(tab)
  expect solution_in(tab) == :game("UDD")
  for button in ["Copy to the workshop", "Try"] { tab.click(button) }
  play(tab, "DUU")
  expect text_of(tab, "#verdict") == "It took 3 moves."
  visit(tab, link)
  expect solution_in(tab) == :game("UDD")
  expect clear(tab, "DUU") == 3 and solution_in(tab) == :own("DUU")
  tab.click("Copy to the workshop")
  renamed = save_as(tab, "Second")
  for button in ["Choose a room", "Remove Second", "Remove", "Close"] { tab.click(button) }
  expect my_rooms_in(tab) == []
  visit(tab, renamed)
  expect solution_in(tab) == :own("DUU")
  friend = open_tab(renamed, browser: "friend")
  wait_for_room(friend)
  expect solution_in(friend) == :game("UDD")
}

test "a score from before ways were kept stays, and the next perfect run is kept" {
  set_time_limit(120s)
  tab = open_room("dock-40")
  tab.store(:local, "gyroscope-scores", `{"bests": {"dock-40": {"moves": 9, "stars": 3}}}`)
  reload(tab)
  expect text_of(tab, "#total-stars") == "3" and solution_in(tab) == :game("DDRDULDLD")
  expect clear(tab, "DDDURDLLD") == 3 and solution_in(tab) == :own("DDDURDLLD")
  expect text_of(tab, "#total-stars") == "3" and text_of(tab, "#best") == "Best: 9 moves"
}

test "a damaged way gives way to the game's, and costs no score and no other room's way" {
  set_time_limit(120s)
  tab = open_room("training-1")
  expect clear(tab, "RDDRR") == 3
  visit(tab, "/?room=dock-11")
  expect clear(tab, "DUURRDDL") == 3 and tab.stored(:local, "gyroscope-way-dock-11") == "DUURRDDL"
  for damaged in ["DUURRDD", "LRDUURRDDL", `{"é`, "DUURRDDL?", "DUURRDDR", ""] {
    tab.store(:local, "gyroscope-way-dock-11", damaged)
    reload(tab)
    expect solution_in(tab) == :game("UDDURRDL") and tab.count(css(".best .earned")) == 3
  }

  expect clear(tab, "DUUDRRDL") == 3 and solution_in(tab) == :own("DUUDRRDL")
  visit(tab, "/?room=training-1")
  expect solution_in(tab) == :own("RDDRR") and text_of(tab, "#total-stars") == "6"
}

test "the game's solution is still there to fall back on after a visit to the workshop" {
  set_time_limit(120s)
  tab = open_room("training-1")
  expect clear(tab, "RDDRR") == 3
  tab.click("Copy to the workshop")
  tab.back()
  wait_for_room(tab)
  tab.store(:local, "gyroscope-way-training-1", "R")
  expect solution_in(tab) == :game("RDRDR")
}

test "a way isn't taken for another room that it would clear too" {
  set_time_limit(120s)
  tab = open_room("training-1")
  expect clear(tab, "RDDRR") == 3
  tab.click("Copy to the workshop")
  _ = check_draft(tab)
  tab.click("Save")
  tab.click("Play it")
  wait_for_room(tab)
  expect solution_in(tab) is :game(_)
}

test "tabs share their ways, and a playback goes on as it began" {
  set_time_limit(120s)
  (first, second) = (open_room("dock-11"), open_room("training-1"))
  onlooker = open_room("training-1")
  play(first, "DUURRDD")
  play(second, "RDDR")
  onlooker.click("Solution")
  play(first, "L")
  play(second, "R")
  expect follow_playback(onlooker) == :game("RDRDR") and solution_in(onlooker) == :own("RDDRR")
  visit(second, "/?room=dock-11")
  expect solution_in(second) == :own("DUURRDDL")
}

test "a way that can't be saved is still played, and the page says so" {
  set_time_limit(120s)
  tab = open_room("training-1")
  tab.set_storage_full(true)
  play(tab, "RDDRR")
  expect tab.is_visible("This browser wouldn't save your solution.")
  expect solution_in(tab) == :own("RDDRR")
}
