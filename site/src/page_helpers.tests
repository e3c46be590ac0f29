// Opens, drives and reads the page, for any test that has a browser tab.
import json
import test_tabs { BrowserTab, becomes_true, css, open_blank_tab, open_tab, role }
import ./grid { Cell, parse_moves }
import ./layouts { Layout }
import ./links { RoomKey }
import ./rooms_as_text { drawing }

// Presses an arrow key for each letter, as in "UURD".
pub fn play(tab: BrowserTab, letters: Str) {
  for direction in parse_moves(letters) { tab.press(direction.name) }
}

// The picture of whichever room or draft is on the screen.
pub fn picture() -> Text { css(".board, .easel") }

// A point of a square, in the picture's units. Unless told otherwise, it's the middle. This doesn't
// call geometry.stet, so that a slip there can't hide itself.
pub fn point_in(x: Int, y: Int, across: Int = 50, down: Int = 50) -> (F64, F64) {
  (F64(x * 100 + across), F64(y * 100 + down))
}

// A selector for what's drawn in the middle of a square. Things that slide are placed by a style.
pub fn on_square(x: Int, y: Int) -> Text {
  (across, down) = point_in(x, y)
  (left, top) = (across.to_fixed(0), down.to_fixed(0))
  ":is([transform='translate({left} {top})'], [style*='translate({left}px, {top}px)'])"
}

// Moves the mouse near a square's corner, where a slip in the scaling would hit its neighbor.
pub fn point_at_square(tab: BrowserTab, x: Int, y: Int) {
  (across, down) = point_in(x, y, across: 90, down: 10)
  tab.point_at(picture(), across, down)
}

pub fn click_square(tab: BrowserTab, x: Int, y: Int) {
  point_at_square(tab, x, y)
  tab.pointer_down()
  tab.pointer_up()
}

pub fn text_of(tab: BrowserTab, selector: Str) -> Text { tab.texts(css(selector)).join(" | ") }

pub fn keeper_in(tab: BrowserTab) -> Cell {
  label = tab.name_of(css(".board"))
  [x, y] = label.words().list().filter_map(word => word[..word.size - 1].to_int())
    else panic("the board doesn't say where the keeper is")
  Cell { x, y }
}

// Whether the picture has this piece in the middle of that square.
pub fn is_drawn(tab: BrowserTab, piece: Str, x: Int, y: Int) -> Bool {
  tab.count(css(piece + on_square(x, y))) == 1
}

// Whether the picture has the keeper and just these crates, each on its square and with its spin.
pub fn shows(tab: BrowserTab, layout: Layout) -> Bool {
  is_drawn(tab, ".keeper", layout.keeper.x, layout.keeper.y)
    and tab.count(css(".crate")) == layout.crates.size
    and layout.crates.all(crate => {
      kind = crate.spin?.name else "timber"
      is_drawn(tab, ".crate:has(.{kind})", crate.at.x, crate.at.y)
    })
}

// Opens a room by its address, and waits for it to be made.
pub fn open_room(slug: Str) -> BrowserTab {
  tab = open_tab("/?room={slug}")
  wait_for_room(tab)
  tab
}

pub fn visit(tab: BrowserTab, address: Str) {
  tab.visit(address)
  wait_for_room(tab)
}

pub fn reload(tab: BrowserTab) {
  tab.reload()
  wait_for_room(tab)
}

// The address of a built room. `name` has to be percent-encoded already.
pub fn link_for(rows: Str, name: Str) -> Text {
  "/?name={name}&room={RoomKey.built(drawing(rows)).slug()}"
}

pub fn open_link(rows: Str, name: Str) -> BrowserTab {
  tab = open_tab(link_for(rows, name))
  wait_for_room(tab)
  tab
}

// The names under "My rooms".
pub fn my_rooms_in(tab: BrowserTab) -> List<Text> {
  tab.click("Choose a room")
  tab.click(role(:tab, "My rooms"))
  names = tab.texts(css(".my-rooms strong"))
  tab.click("Close")
  names
}

// Opens the workshop with this as its last draft.
pub fn open_draft(rows: Str) -> BrowserTab {
  tab = open_tab("/?workshop=draw")
  tab.store(:local, "gyroscope-draft", json.encode(drawing(rows).text()))
  tab.reload()
  tab
}

// Pastes these rows, which are separated by spaces, over the draft's text.
pub fn paste_draft(tab: BrowserTab, rows: Str) {
  tab.click("Text")
  tab.type(css("textarea"), rows.replace(" ", "\n"))
  tab.click("Use this text")
}

// Presses Check, and returns what it finds.
pub fn check_draft(tab: BrowserTab) -> Text {
  tab.click("Check")
  expect becomes_true(60s, () => tab.count(css("#finding")) == 1)
  text_of(tab, "#finding")
}

// Checks and saves the draft, and returns its link without the site's name.
pub fn save_as(tab: BrowserTab, name: Str) -> Text {
  _ = check_draft(tab)
  tab.type("Name", name)
  tab.click("Save")
  tab.click("Copy link")
  link = tab.value("Link")
  expect link.starts_with("http") and tab.copied() == link
  without_site(link)
}

// A test serves each browser from a site of its own.
pub fn without_site(link: Str) -> Text { link[link.find_last('/') else panic("it has no path")..] }

// Reads the draft back from its picture, with a space between its rows.
pub fn draft_in(tab: BrowserTab) -> Text {
  [width, height] = tab.texts(css(".stepper output")).map(it => it.to_int() else panic("no size"))
    else panic("the workshop isn't open")
  List.filled_by(height, y => List.filled_by(width, x => mark_in(tab, x, y)).join("")).join(" ")
}

fn mark_in(tab: BrowserTab, x: Int, y: Int) -> Text {
  here = ".easel > {on_square(x, y)}"
  if tab.count(css("{here}.tile")) == 0 { return "#" }
  on_pad = tab.count(css("{here}.pad"))
  if tab.count(css("{here}.piece")) == 0 { return "._"[on_pad..=on_pad] }
  for (art, marks) in [
    ("vest", "@+"), ("timber", "oO"), ("clockwise", "rR"), ("counterclockwise", "lL"),
  ] {
    if tab.count(css("{here} .{art}")) == 1 { return marks[on_pad..=on_pad] }
  }

  panic("that piece has no art")
}

pub fn wait_for_room(tab: BrowserTab) {
  expect becomes_true(30s, () => tab.count(css(".board")) == 1)
}

// Opens the page as a phone or a tablet would, where the buttons are larger.
pub fn open_on_touch_screen(
  address: Str = "/",
  size: (Int, Int)? = none,
  browser: Str = "tab",
) -> BrowserTab {
  tab = open_blank_tab(browser)
  tab.add_touch_screen()
  if size is some((width, height)) { tab.resize(width, height) }
  tab.visit(address)
  tab
}
