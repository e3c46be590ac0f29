// The Gyroscope Warehouse, a crate puzzle in which spinning wheels bend every push.
import site
import widgets/dialog { ConfirmDialog }
import widgets/toasts { ToastList }
import widgets/tooltips { Tooltips }
import ./address
import ./arrival
import ./bench { Brushes, DraftTools, Inventory, KeyAdvice, Sizes, TryAndCheck, WorkshopBriefing }
import ./board { Board }
import ./commands
import ./current
import ./dialogs { OpenDialog }
import ./easel { Easel }
import ./game
import ./help { Legend }
import ./naming
import ./panel { Commentary, RoomBriefing, RoomTools, Scoreboard, Tools, TrialBriefing }
import ./playback
import ./report { Report }
import ./result { Result, TrialResult }
import ./topbar { TopBar }
import ./trouble { Trouble }
import ./wording
import ./workshop

const config = site.Config { base: "./" }

view Page() {
  <div class="warehouse dark" on.keydown={commands.press(event)}>
    <title>"{naming.page_title} · The Gyroscope Warehouse"</title>
    <TopBar/>
    match address.place {
      :room(_) if arrival.refusal is some(refusal) => <Trouble
        title="This link's room was refused"
        reason={wording.refuse(refusal)}
      />
      :room(key) => <PlayScreen><RoomBriefing room={key}/></PlayScreen>
      :workshop => <WorkshopScreen/>
      :trial => <PlayScreen><TrialBriefing/></PlayScreen>
      :nowhere(fault) => <Trouble title={fault.title} reason={fault.advice}/>
    }
    <OpenDialog/>
    <ConfirmDialog/>
    <ToastList/>
    <Tooltips/>
  </div>
}

// `children` is the briefing.
view PlayScreen(children: view()) {
  <main aria-busy={not current.is_on_screen}>
    <div class="floor">
      <div class="stage">
        if current.is_on_screen {
          <Board key={current.key} pads={current.sketch.pads} attempt={game.shown}/>
        } else {
          <p class="loading"><span class="spinner"></span> "Stacking crates…"</p>
        }
      </div>
      if current.is_on_screen { <Commentary/> }
    </div>
    <aside>
      children()
      if current.is_on_screen {
        <Scoreboard/>
        <Tools/>
        match current.room {
          _ if not game.is_cleared or playback.is_running => <Legend/>
          some(room) => <Result room={room}/>
          none => <TrialResult/>
        }
        if current.room is some(room) { <RoomTools room={room}/> }
      }
    </aside>
  </main>
}

view WorkshopScreen() {
  // A drag withdraws the report. If the page got shorter then, it would scroll under the pointer.
  var height_at_press = 0.0

  <main
    class="workshop"
    style.min-height="{if workshop.is_dragging { @height_at_press } else { 0.0 }}px"
    on.pointerdown={@height_at_press = event.height}
  >
    <div class="floor">
      <div class="stage"><Easel/></div>
      <Inventory/>
    </div>
    <aside>
      <WorkshopBriefing/>
      <Brushes/>
      <Sizes/>
      <DraftTools/>
      <TryAndCheck/>
      <Report/>
      <KeyAdvice/>
    </aside>
  </main>
}
