// In a small window, a tap can make the page scroll under the finger.
import test_tabs { BrowserTab, css, open_blank_tab, wait }
import ./grid { Cell, parse_moves }
import ./helpers { tied_room }
import ./playing { draft_in, keeper_in, open_draft, text_of, wait_for_room }

with test_tabs

fn open_on_phone(address: Str, width: Int, height: Int) -> BrowserTab {
  tab = open_blank_tab()
  tab.add_touch_screen()
  tab.resize(width, height)
  tab.visit(address)
  tab
}

// Taps the square beside the keeper for each letter, and lets the page settle.
fn tap_moves(tab: BrowserTab, letters: Str) {
  wait_for_room(tab)
  for direction in parse_moves(letters) {
    cell = keeper_in(tab).next(direction)
    tab.finger_down(css(".board"), F64(cell.x * 100 + 50), F64(cell.y * 100 + 50))
    tab.finger_up()
    wait(1s)
  }
}

// A scroll is by whole pixels, so it may leave a fraction of one out of sight.
fn is_in_view(tab: BrowserTab, selector: Str, height: Int) -> Bool {
  box = tab.bounding_box(css(selector))
  box.y > -1.0 and box.y + box.height < F64(height + 1)
}

test "the winning tap doesn't press Restart, and a tap of its own does" {
  set_time_limit(120s)
  (width, height) = each((360, 640), (393, 659))
  tab = open_on_phone("/?room=training-4", width, height)
  tap_moves(tab, "UURR")
  expect text_of(tab, "#moves") == "4" and text_of(tab, ".result h3") == "Room cleared"
  expect tab.count(css(".result .earned")) == 3 and is_in_view(tab, ".result header", height)
  tab.tap("Restart")
  expect text_of(tab, "#moves") == "0"
}

test "the winning tap doesn't skip the result or replace the draft" {
  set_time_limit(120s)
  open_draft(tied_room).close()
  (width, height) = each((360, 512), (375, 553))
  tab = open_on_phone("/?room=training-1", width, height)
  tap_moves(tab, "RDRDR")
  expect tab.address() == "/?room=training-1" and is_in_view(tab, ".result header", height)
  tab.tap("On to Training 2")
  expect tab.address() == "/?room=training-2"
  tab.visit("/?workshop=draw")
  expect draft_in(tab) == tied_room
}
