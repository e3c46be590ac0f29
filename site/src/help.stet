// Explains the game. The real rules draw the line in each picture, so the two can't disagree.
import widgets/dialog { Dialog }
import widgets/shortcuts { KeyCaps }
import ./commands
import ./crates { Spin }
import ./dialogs { DialogHeader }
import ./geometry { center }
import ./pieces { CrateArt, KeeperArt }
import ./scenery { Picture }
import ./sketches
import ./trails { Forecast }

pub view Help(on.close) {
  <Dialog class="help" aria-label="How to play" on.close={on.close()}>
    <DialogHeader title="How to play" on.close={on.close()}/>
    <p>
      "Get every crate onto a pad. Any crate may take any pad. A step or a push is one move, "
      "however many crates it shifts. You earn a star for clearing a room, a second for beating "
      "its count, and a third for the shortest way."
    </p>
    <div class="rules">
      <Rule rows="..... @oo.. ....." title="Plain crates">
        "They go the way that they're pushed."
      </Rule>
      <Rule rows="@r... .lo.. ....." title="Wheels">
        "Orange turns a push right and blue turns it left, and each passes it on."
      </Rule>
      <Rule rows="..... .@r#. ....." title="Rubs">
        "A wheel that's shoved against a wall rubs past it, and its spin reverses."
      </Rule>
      <Rule rows="@or.. ..o.. ..#.." title="Jams">
        "If the front of a chain is blocked, none of it moves."
      </Rule>
      <Rule rows=".@or. .ror. ....." title="Rings">
        "A chain that comes back to your square turns as one."
      </Rule>
      <Rule rows="@or.. .rr.. ....." title="Knots">
        "A chain that runs into its own side stays still."
      </Rule>
    </div>
    <p>
      "Move with the arrow keys or W, A, S and D, or swipe. Click or tap a square to walk there, "
      "or a crate beside you to push it."
    </p>
    <shortcuts.Sheet commands={commands.listed}/>
    <h3>"The workshop"</h3>
    <p>
      "Open it from the list of rooms, or copy a room into it. A draft that passes Check can be "
      "saved, and sent as a link. To pass, it needs a keeper, a pad for each crate, and a shortest "
      "way that uses a bent chain, in which a wheel passes its turned push on to another crate."
    </p>
    <shortcuts.Sheet commands={commands.for_drafts}/>
  </Dialog>
}

// A small room in which the keeper is about to push right. `rows` has its rows of five squares,
// separated by spaces and without the outer wall.
view Rule(rows: Str, title: Str, children: view()) {
  sketch = sketches.parse("#######\n#{rows.replace(" ", "#\n#")}#\n#######")

  <figure>
    <Picture floor={sketch.floor} aria-hidden="true">
      for i, crate in sketch.layout.crates key i {
        <g transform="translate({center(crate.at).text()})"><CrateArt spin={crate.spin}/></g>
      }
      <g transform="translate({center(sketch.layout.keeper).text()})">
        <KeeperArt facing={:right}/>
      </g>
      <Forecast chain={sketch.layout.preview(sketch.floor, :right)}/>
    </Picture>
    <figcaption><strong>{title}</strong> children()</figcaption>
  </figure>
}

// A reminder of the three kinds of crate, which stays beside the board.
pub view Legend() {
  <section class="legend" aria-label="Legend">
    <LegendRow spin={none}>"Goes " <strong>"straight on"</strong></LegendRow>
    <LegendRow spin={Spin.clockwise}>
      "Turns the push " <strong class="right">"right"</strong>
    </LegendRow>
    <LegendRow spin={Spin.counterclockwise}>
      "Turns the push " <strong class="left">"left"</strong>
    </LegendRow>
    <p class="muted">"A wheel that's shoved against a wall rubs past it, and reverses."</p>
    <p class="muted keys">
      <KeyCaps keys="left"/><KeyCaps keys="up"/><KeyCaps keys="down"/><KeyCaps keys="right"/>
      " to move, or click a square."
    </p>
  </section>
}

view LegendRow(spin: Spin?, children: view()) {
  <p class="kind">
    <svg viewBox="-42 -42 84 84" aria-hidden="true"><CrateArt spin={spin}/></svg>
    <span>children()</span>
  </p>
}
