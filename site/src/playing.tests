// What the page tests share.
import test_tabs { BrowserTab, css }
import ./grid { parse_moves }

// Presses an arrow key for each letter, as in "UURD".
pub fn play(tab: BrowserTab, letters: Str) {
  for direction in parse_moves(letters) { tab.press(direction.name) }
}

pub fn text_of(tab: BrowserTab, selector: Str) -> Text { tab.texts(css(selector)).join(" | ") }

// Whether the picture has this piece in the middle of that square.
pub fn is_drawn(tab: BrowserTab, piece: Str, x: Int, y: Int) -> Bool {
  tab.count(css("{piece}[style*='translate({x * 100 + 50}px, {y * 100 + 50}px)']")) == 1
}
