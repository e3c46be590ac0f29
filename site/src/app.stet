// The Gyroscope Warehouse, a crate puzzle in which spinning wheels bend every push.
import site
import widgets/tooltips { Tooltips }
import ./board { Board }
import ./commands
import ./dialogs { OpenDialog }
import ./game
import ./help { Legend }
import ./navigation
import ./panel { Briefing, Commentary, Scoreboard, Tools }
import ./result { Result }
import ./topbar { TopBar }

const config = site.Config { base: "./" }

view Page() {
  <div class="warehouse dark" on.keydown={commands.press(event)}>
    <title>"{navigation.wanted.title()} · The Gyroscope Warehouse"</title>
    <TopBar/>
    <main aria-busy={navigation.is_loading}>
      <div class="floor">
        <div class="stage">
          if navigation.is_loading {
            <p class="loading"><span class="spinner"></span> "Stacking crates…"</p>
          } else {
            <Board key={game.id} room={game.room} layout={game.shown.layout}/>
          }
        </div>
        if not navigation.is_loading { <Commentary/> }
      </div>
      <aside>
        <Briefing id={navigation.wanted}/>
        if not navigation.is_loading {
          <Scoreboard/>
          <Tools/>
          if game.is_cleared and not game.is_watching { <Result/> } else { <Legend/> }
        }
      </aside>
    </main>
    <OpenDialog/>
    <Tooltips/>
  </div>
}
