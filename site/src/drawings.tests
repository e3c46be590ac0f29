import ./crates { Crate, Spin }
import ./rooms_as_text { draw, drawing, rows_of }

fn flaw_in(rows: Str) -> Flaw? {
  _ = parse(rows.replace(" ", "\n")) catch flaw { return flaw }
  none
}

// An empty room of this size, with a space between its rows.
fn hall(width: Int, height: Int) -> Text {
  "#".repeat(width) + " #{".".repeat(width - 2)}#".repeat(height - 2) + " " + "#".repeat(width)
}

test "each mark sets out what the key says" {
  sketch = drawing("###### #orl_# #ORL+# #.#..# ######").sketch() else panic("there's a keeper")
  expect draw(sketch.floor, sketch.layout) == "###### #orl.# #orl@# #.#..# ######"
  expect sketch.pads.map(it => (it.x, it.y)) == [(4, 1), (1, 2), (2, 2), (3, 2), (4, 2)]
  expect sketch.layout.crates[1] == Crate { at: Cell { x: 2, y: 1 }, spin: Spin.clockwise }
  expect drawing("#### #_o# ####").sketch() is none
}

test "text reads back as it was written" {
  rows = each("###### #orl_# #ORL+# #.#..# ######", "#### #@.# ####", hall(12, 10), hall(4, 3))
  expect rows_of(drawing(rows)) == rows
}

test "space around the text and its lines is ignored" {
  expect parse("\n  ####\r\n  #@.# \r\n\t####\r\n\r\n") == drawing("#### #@.# ####")
}

test flaw_in {
  "##### #@x_# #####"  => Flaw.unknown_mark('x', 2)
  "##### #@é_# #####"  => Flaw.unknown_mark('é', 2)
  "##### #@.+# #####"  => Flaw.several_keepers
  "##### #@.# #####"   => Flaw.uneven(2)
  "##### #@..#  #####" => Flaw.uneven(3)
  "##.## #@..# #####"  => Flaw.gap_in_wall
  "##### @...# #####"  => Flaw.gap_in_wall
  "##### #@.._ #####"  => Flaw.gap_in_wall
  "##### #@..# ####o"  => Flaw.gap_in_wall
  "  "                 => Flaw.empty
}

test "a drawing is 4 to 12 wide and 3 to 10 high" {
  for width in [3, 13] {
    expect flaw_in(hall(width, 5)) == Flaw.too_wide_or_narrow(width)
  }

  for height in [2, 11] {
    expect flaw_in(hall(5, height)) == Flaw.too_high_or_low(height)
  }
}

test "any text is refused, or is the drawing's own" (rows: List<Text>) {
  text = (["#####"] + rows + ["#####"]).join("\n")
  drawn = parse(text) catch _ { return }
  expect drawn.text().words().list() == text.words().list()
}
