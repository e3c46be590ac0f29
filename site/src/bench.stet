// What goes with the draft in the workshop: its briefing, inventory and controls.
import icons { Icon }
import widgets/shortcuts { KeyCaps }
import ./captions { Briefing, StatusLine }
import ./dialogs
import ./drawings { Height, Width }
import ./easel { Contents }
import ./edits { Brush }
import ./grid { Cell }
import ./navigation
import ./scenery { Bricks }
import ./undo_buttons { UndoAndRedo }
import ./wording
import ./workshop

pub view WorkshopBriefing() {
  <Briefing
    kicker="Workshop"
    title="Build a room"
    advice="Its shortest way has to use a bent chain, where a wheel hits another crate."
  />
}

pub view Inventory() {
  <StatusLine>{wording.inventory(workshop.draft)}</StatusLine>
}

pub view Brushes() {
  <div class="brushes" role="group" aria-label="Brushes">
    for brush in Brush.all {
      <button
        class="plain"
        aria-label={brush.label}
        aria-pressed={if brush == workshop.brush { "true" } else { "false" }}
        data-tip={brush.label}
        data-tip-keys="{brush.digit()}"
        on.click={workshop.choose(brush)}
      >
        <svg viewBox="0 0 100 100" aria-hidden="true" class.wall={brush == :wall}>
          if brush == :wall { <Bricks cell={Cell { x: 0, y: 0 }}/> }
          <Contents cell={Cell { x: 0, y: 0 }} square={brush.square}/>
        </svg>
        <span>{brush.caption}</span>
      </button>
    }
  </div>
}

pub view KeyAdvice() {
  <p class="muted keys">
    "Click or drag to paint. Or choose with " <KeyCaps keys="1"/> " to " <KeyCaps keys="7"/>
    ", aim with the arrows, and press " <KeyCaps keys="space"/> "."
  </p>
}

pub view Sizes() {
  (width, height) = (workshop.draft.width, workshop.draft.height)

  <div class="sizes">
    <Stepper
      label="Width"
      size={width}
      less="Narrower"
      more="Wider"
      can_shrink={width > drawings.min_width}
      can_grow={width < drawings.max_width}
      on.resize={if Width.of(value) is some(wanted) { workshop.resize(wanted, height) }}
    />
    <Stepper
      label="Height"
      size={height}
      less="Shorter"
      more="Taller"
      can_shrink={height > drawings.min_height}
      can_grow={height < drawings.max_height}
      on.resize={if Height.of(value) is some(wanted) { workshop.resize(width, wanted) }}
    />
  </div>
}

view Stepper(
  label: Str,
  size: Int,
  less: Str,
  more: Str,
  can_shrink: Bool,
  can_grow: Bool,
  on.resize: Int,
) {
  <div class="stepper" role="group" aria-label={label}>
    <button
      class="icon ghost"
      aria-label={less}
      data-tip={less}
      disabled={not can_shrink}
      on.click={on.resize(size - 1)}
    >
      <Icon name={icons.minus}/>
    </button>
    <p><small>{label}</small> <output>"{size}"</output></p>
    <button
      class="icon ghost"
      aria-label={more}
      data-tip={more}
      disabled={not can_grow}
      on.click={on.resize(size + 1)}
    >
      <Icon name={icons.plus}/>
    </button>
  </div>
}

pub view DraftTools() {
  <div class="draft-tools">
    <UndoAndRedo
      can_undo={workshop.can_undo}
      can_redo={workshop.can_redo}
      on.undo={workshop.undo()}
      on.redo={workshop.redo()}
    />
    <button data-tip="Copy or paste the draft as text" on.click={dialogs.open(:transcript)}>
      <Icon name={icons.clipboard}/>"Text"
    </button>
    <button data-tip="Start a new draft" on.click={workshop.change(edits.blank())}>
      <Icon name={icons.file_plus}/>"New"
    </button>
  </div>
}

pub view TryAndCheck() {
  <div class="try-and-check">
    <button
      disabled={not workshop.can_try}
      data-tip="Play the draft"
      data-tip-keys="T"
      on.click={navigation.begin_trial()}
    >
      <Icon name={icons.play}/>"Try"
    </button>
    <button
      class.primary={workshop.verdict is none}
      data-tip="See whether it can be saved and sent"
      data-tip-keys="C"
      on.click={workshop.check()}
    >
      <Icon name={icons.search_check}/>"Check"
    </button>
  </div>
}
