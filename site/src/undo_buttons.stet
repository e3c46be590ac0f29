// The Undo and Redo buttons, for a room or a draft.
import icons { Icon }

pub view UndoAndRedo(can_undo: Bool, can_redo: Bool, on.undo, on.redo) {
  <button disabled={not can_undo} data-tip="Undo" data-tip-keys="Z" on.click={on.undo()}>
    <Icon name={icons.undo_2}/>"Undo"
  </button>
  <button disabled={not can_redo} data-tip="Redo" data-tip-keys="Y" on.click={on.redo()}>
    <Icon name={icons.redo_2}/>"Redo"
  </button>
}
