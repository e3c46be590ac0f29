// The Gyroscope Warehouse, a crate puzzle in which spinning wheels bend every push.
import site
import widgets/tooltips { Tooltips }
import ./board { Board }
import ./commands
import ./game
import ./panel { Briefing, Commentary, Scoreboard, Tools }
import ./result { Result }

const config = site.Config { base: "./" }

view Page() {
  <div class="warehouse dark" on.keydown={commands.press(event)}>
    <header><h1>"The Gyroscope Warehouse"</h1></header>
    <main>
      <div class="floor">
        <div class="stage"><Board room={game.room} layout={game.attempt.layout}/></div>
        <Commentary/>
      </div>
      <aside>
        <Briefing/>
        <Scoreboard/>
        <Tools/>
        if game.is_cleared { <Result/> }
      </aside>
    </main>
    <Tooltips/>
  </div>
}
