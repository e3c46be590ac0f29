// The dialog in which the draft is copied and pasted as text.
import browser
import icons { Icon }
import widgets/dialog { Dialog }
import ./copying
import ./dialogs { DialogHeader }
import ./drawings { Flaw }
import ./wording
import ./workshop

pub view Transcript(on.close) {
  var text = workshop.draft.text()
  var flaw: Flaw? = none

  fn use_text() {
    drawing = drawings.parse(@text) catch found {
      @flaw = found
      return
    }

    workshop.change(drawing)
    on.close()
  }

  <Dialog class="transcript" aria-label="The draft as text" on.close={on.close()}>
    <DialogHeader title="The draft as text" on.close={on.close()}/>
    <form on.submit={use_text()}>
      <label>
        "Copy this, or paste over it"
        <textarea
          autofocus
          spellcheck="false"
          autocapitalize="off"
          aria-invalid={if @flaw is not none { "true" }}
          value={edit @text}
          on.mount={element.select()}
          on.input={@flaw = none}
        ></textarea>
      </label>
      if @flaw is some(found) {
        <p class="alert danger" role="alert">{wording.reject(found)}</p>
      }
      <ul aria-label="Key">
        for (marks, meaning) in legend key marks { <li><code>{marks}</code> {meaning}</li> }
      </ul>
      <footer>
        <button type="button" on.click={copying.copy_text(@text)}>
          <Icon name={icons.clipboard_copy}/>"Copy"
        </button>
        <button class="primary">"Use this text"</button>
      </footer>
    </form>
  </Dialog>
}

const legend: List<(Text, Text)> = [
  ("#", "wall"), (".", "floor"), ("_", "pad"), ("@", "keeper"), ("+", "keeper on a pad"),
  ("o", "plain crate"), ("r", "clockwise"), ("l", "counterclockwise"), ("O R L", "crates on pads"),
]
