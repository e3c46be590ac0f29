// The Gyroscope Warehouse, a crate puzzle in which spinning wheels bend every push.
import site
import widgets/dialog { ConfirmDialog }
import widgets/toasts { ToastList }
import widgets/tooltips { Tooltips }
import ./bench { Brushes, DraftTools, KeyAdvice, Sizes }
import ./board { Board }
import ./commands
import ./dialogs { OpenDialog }
import ./easel { Easel }
import ./game
import ./help { Legend }
import ./links { RoomKey }
import ./navigation
import ./panel { Briefing, Commentary, Inventory, RoomTools, Scoreboard, Tools, WorkshopBriefing }
import ./result { Result }
import ./topbar { TopBar }
import ./trouble { Trouble }
import ./wording

const config = site.Config { base: "./" }

view Page() {
  <div class="warehouse dark" on.keydown={commands.press(event)}>
    <title>"{navigation.title} · The Gyroscope Warehouse"</title>
    <TopBar/>
    match navigation.wanted {
      :room(_) if navigation.refusal is some(refusal) => <Trouble title="This link's room was refused" reason={wording.refuse(refusal)}/>
      :room(key) => <RoomScreen room={key}/>
      :workshop => <WorkshopScreen/>
      :nowhere(fault) => <Trouble title={fault.title} reason={fault.advice}/>
    }
    <OpenDialog/>
    <ConfirmDialog/>
    <ToastList/>
    <Tooltips/>
  </div>
}

view RoomScreen(room: RoomKey) {
  <main aria-busy={not navigation.is_playing}>
    <div class="floor">
      <div class="stage">
        if navigation.is_playing {
          <Board key={game.key} room={game.room} layout={game.shown.layout}/>
        } else {
          <p class="loading"><span class="spinner"></span> "Stacking crates…"</p>
        }
      </div>
      if navigation.is_playing { <Commentary/> }
    </div>
    <aside>
      <Briefing room={room}/>
      if navigation.is_playing {
        <Scoreboard/>
        <Tools/>
        if game.is_cleared and not game.is_watching { <Result/> } else { <Legend/> }
        <RoomTools/>
      }
    </aside>
  </main>
}

view WorkshopScreen() {
  <main>
    <div class="floor">
      <div class="stage"><Easel/></div>
      <Inventory/>
    </div>
    <aside>
      <WorkshopBriefing/>
      <Brushes/>
      <Sizes/>
      <DraftTools/>
      <KeyAdvice/>
    </aside>
  </main>
}
