// In a small window, a tap can make the page scroll under the finger.
import random
import test_tabs { BrowserTab, css, wait }
import ./grid { Cell, parse_moves }
import ./page_helpers {
  check_draft, draft_in, keeper_in, open_draft, open_on_touch_screen, paste_draft, picture,
  point_in, text_of, wait_for_room,
}
import ./rooms_as_text { tied_room }

with test_tabs

// These tests wait after every press, which is quicker with few frames.
fn open_on_phone(address: Str, width: Int, height: Int, browser: Str = "tab") -> BrowserTab {
  tab = open_on_touch_screen(address, size: (width, height), browser: browser)
  tab.set_frame_rate(4)
  tab
}

type Pointer = finger | mouse

// Presses a square of the board or the draft, and lets the page settle.
fn press(tab: BrowserTab, cell: Cell, pointer: Pointer) {
  (x, y) = point_in(cell.x, cell.y)
  if pointer == :finger {
    tab.finger_down(picture(), x, y)
    tab.finger_up()
  } else {
    tab.point_at(picture(), x, y)
    tab.pointer_down()
    tab.pointer_up()
  }

  wait(1s)
}

// Presses the square beside the keeper for each letter.
fn press_moves(tab: BrowserTab, letters: Str, pointer: Pointer) {
  wait_for_room(tab)
  for direction in parse_moves(letters) { press(tab, keeper_in(tab).next(direction), pointer) }
}

// A scroll is by whole pixels, so it may leave a fraction of one out of sight.
fn is_in_view(tab: BrowserTab, selector: Str, height: Int) -> Bool {
  box = tab.bounding_box(css(selector))
  box.y > -1.0 and box.y + box.height < F64(height + 1)
}

test "the winning tap doesn't press Restart, and a tap of its own does" {
  set_time_limit(120s)
  (width, height) = each((360, 640), (393, 659))
  tab = open_on_phone("/?room=training-4", width, height)
  press_moves(tab, "UURR", :finger)
  expect text_of(tab, "#moves") == "4" and text_of(tab, ".result h3") == "Room cleared"
  expect tab.count(css(".result .earned")) == 3 and is_in_view(tab, ".result header", height)
  tab.tap("Restart")
  expect text_of(tab, "#moves") == "0"
}

test "the winning tap doesn't skip the result or replace the draft" {
  set_time_limit(120s)
  open_draft(tied_room).close()
  (width, height) = each((360, 512), (375, 553))
  tab = open_on_phone("/?room=training-1", width, height)
  press_moves(tab, "RDRDR", :finger)
  expect tab.address() == "/?room=training-1" and is_in_view(tab, ".result header", height)
  tab.tap("On to Training 2")
  expect tab.address() == "/?room=training-2"
  tab.visit("/?workshop=draw")
  expect draft_in(tab) == tied_room
}

// A mouse's click goes to what it was pressed on, however the page moves. So it's the measure of a
// tap, whichever button might come under the finger.
test "in any window, taps on the board do just what clicks do, and bring the result into view" {
  set_time_limit(120s)
  (address, letters) = each(
    ("/?workshop=try", "DRD"),
    ("/?room=training-1", "RDRDR"),
    ("/?room=training-4", "UURR"),
    ("/?room=dock-11", "DUURRDDL"),
  )

  // These run from a phone on its side to a tall one that's upright.
  band = each(0..5)
  var rng = random.new(band * 100 + letters.size)
  (width, height) =
    (320 + rng.below(if band == 0 { 600 } else { 120 }), 300 + band * 90 + rng.below(90))
  var screens = List<Text>()
  for pointer in Pointer.all {
    tab = open_on_phone("/?workshop=draw", width, height, browser: pointer.name)
    paste_draft(tab, tied_room)
    tab.visit(address)
    press_moves(tab, letters, pointer)
    expect is_in_view(tab, ".result", height)
    screens.push(tab.screen())
  }

  expect screens[0] == screens[1]
}

// A stroke withdraws Check's answer, and the page scrolls back as it gets shorter.
test "in any window, a tap on the draft does just what a click does" {
  set_time_limit(120s)
  (width, height) = each((360, 740), (390, 844), (412, 915), (800, 360))
  cell = each(Cell { x: 5, y: 1 }, Cell { x: 6, y: 1 }, Cell { x: 1, y: 2 })
  var screens = List<Text>()
  for pointer in Pointer.all {
    tab = open_on_phone("/?workshop=draw", width, height, browser: pointer.name)
    paste_draft(tab, "######## #+r....# #RR....# #......# #......# #......# ########")
    _ = check_draft(tab)
    tab.click("Save")
    press(tab, cell, pointer)
    expect tab.count(css(".report")) == 0 and tab.is_focused(css(".easel"))
    screens.push(tab.screen())
  }

  expect screens[0] == screens[1]
}
