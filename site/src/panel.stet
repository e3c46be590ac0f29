// What goes with the board of a room or a trial: its briefing, counts, commentary and buttons.
import icons { Icon }
import ./captions { Briefing, StatusLine }
import ./coach
import ./copying
import ./current
import ./edits
import ./effects
import ./game
import ./lessons
import ./links { RoomKey }
import ./naming
import ./navigation
import ./playback
import ./progress
import ./result { StarRow }
import ./rooms { Room }
import ./undo_buttons { UndoAndRedo }
import ./wording
import ./workshop
import ./zones

pub view RoomBriefing(room: RoomKey) {
  (kicker, title, advice) = briefing_for(room)

  <Briefing kicker={kicker} title={title} advice={advice} is_name={room is :built(_)}>
    if progress.scores.best(room) is some(best) {
      <p class="best">
        <StarRow count={best.stars}/> <span id="best">"Best: {wording.moves(best.moves)}"</span>
      </p>
    }
  </Briefing>
}

fn briefing_for(room: RoomKey) -> (Text, Text, Text) {
  match room {
    :numbered(id) if id.zone == :training => {
      lesson = lessons.all[id.number - 1]
      ("Training {id.number} of {lessons.all.size}", lesson.title, lesson.advice)
    }
    :numbered(id) => (id.zone.title, "Room {id.number}", id.zone.blurb)
    :built(_) => (
      "My rooms",
      naming.title_of(room),
      "Built in the workshop. Its stars don't count toward your total.",
    )
  }
}

pub view TrialBriefing() {
  <Briefing
    kicker="Workshop"
    title="Trying the draft"
    advice="Nothing here is scored, and the draft stays as you drew it."
  />
}

pub view Scoreboard() {
  (moves, layout) = (game.shown.moves.size, game.shown.layout)
  filled = current.sketch.pads.count(pad => layout.has_crate(pad))

  <dl class="scoreboard">
    <div class="count" class.over={current.room is some(room) and moves >= room.target()}>
      <dt>"Moves"</dt>
      <dd id="moves">"{moves}"</dd>
    </div>
    if current.room is some(room) {
      <div><dt>"To beat"</dt><dd id="target">"{room.target()}"</dd></div>
      <div><dt>"Perfect"</dt><dd id="perfect">"{room.solution.size}"</dd></div>
    }
    <div>
      <dt>"On pads"</dt><dd id="filled">"{filled}" <small>"/{layout.crates.size}"</small></dd>
    </div>
  </dl>
}

pub view Commentary() {
  <StatusLine>
    if playback.is_running and playback.is_own_way {
      <span class="aside">"This is your own solution. Your moves so far are kept."</span>
    } else if playback.is_running {
      <span class="aside">"This is the recorded solution. Your own moves are kept."</span>
    } else if coach.ask.running {
      <span class="aside">"Thinking…"</span>
    } else if coach.advice is some(advice) {
      <span class="aside">{wording.advise(advice)}</span>
    } else if effects.shove is some(shove) {
      {wording.describe(shove.chain)}
    } else if current.key == RoomKey.numbered(zones.first_room) and not game.can_undo {
      <span class="for-keys">"Use the arrow keys, or click where you want to go."</span>
      <span class="for-touch">"Swipe to step, or tap where you want to go."</span>
    }
  </StatusLine>
}

pub view Tools() {
  <div class="tools">
    <UndoAndRedo
      can_undo={game.can_undo}
      can_redo={game.can_redo}
      on.undo={game.obey(:undo)}
      on.redo={game.obey(:redo)}
    />
    <button
      disabled={not game.can_restart}
      data-tip="Restart"
      data-tip-keys="R"
      on.click={game.obey(:restart)}
    >
      <Icon name={icons.rotate_ccw}/>"Restart"
    </button>
    if current.room is not none {
      <HintAndSolution/>
    } else {
      <button
        class="back"
        data-tip="Back to drawing"
        data-tip-keys="T"
        on.click={navigation.end_trial()}
      >
        <Icon name={icons.pencil_ruler}/>"Back to drawing"
      </button>
    }
  </div>
}

view HintAndSolution() {
  <button
    class="aid"
    disabled={game.is_cleared}
    data-tip="Show the next push"
    data-tip-keys="H"
    on.click={coach.ask()}
  >
    <Icon name={icons.lightbulb}/>"Hint"
  </button>
  <button
    class="aid"
    data-tip="Watch the recorded solution"
    data-tip-keys="V"
    on.click={game.toggle_playback()}
  >
    if playback.is_running {
      <Icon name={icons.square}/> "Stop"
    } else {
      <Icon name={icons.play}/> "Solution"
    }
  </button>
}

pub view RoomTools(room: Room) {
  <div class="room-tools">
    <button class="ghost" on.click={copy_to_workshop(room)}>
      <Icon name={icons.pencil_ruler}/>"Copy to the workshop"
    </button>
    if current.key is some(key) and key is :built(_) {
      <button class="ghost" on.click={copying.copy_text(naming.full_link(key))}>
        <Icon name={icons.link}/>"Copy link"
      </button>
    }
  </div>
}

fn copy_to_workshop(room: Room) {
  workshop.change(edits.copy_of(room))
  navigation.open_workshop()
}
