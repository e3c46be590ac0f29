// The Gyroscope Warehouse, a crate puzzle in which spinning wheels bend every push.
import site
import ./board { Board }
import ./commands
import ./game
import ./wording

const config = site.Config { base: "./" }

view Page() {
  <div class="warehouse dark" on.keydown={commands.press(event)}>
    <header><h1>"The Gyroscope Warehouse"</h1></header>
    <main>
      <div class="stage">
        <Board room={game.room} layout={game.attempt.layout}/>
      </div>
      <aside>
        <p>"Moves: " <span id="moves">"{game.attempt.moves.size}"</span></p>
        <p role="status">
          if game.shove is some(shove) { {wording.describe(shove.chain)} }
        </p>
      </aside>
    </main>
  </div>
}
