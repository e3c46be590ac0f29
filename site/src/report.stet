// The card that says how a check went, and saves a draft that has passed.
import icons { Icon }
import ./copying
import ./links { Name, RoomKey, max_name_length }
import ./naming
import ./navigation
import ./progress
import ./wording
import ./workshop

pub view Report() {
  if workshop.verdict is none and not workshop.check.running { return }
  <section
    id="report"
    class="report"
    class.passed={workshop.verdict is some(:passed(_))}
    class.refused={workshop.verdict is some(:refused(it)) and it != :too_much}
    aria-label="Check"
    key={workshop.check.running}
    on.mount={Window.scroll_into_view("report")}
  >
    <div role="status">
      match workshop.verdict {
        none => <h3><span class="spinner"></span>"Checking…"</h3>
        some(:passed(room)) => {
          <h3><Icon name={icons.circle_check}/>"It passes"</h3>
          <p id="finding">"Its shortest way takes {wording.moves(room.solution.size)}."</p>
        }
        some(:refused(refusal)) => {
          <h3>
            if refusal == :too_much { "No answer" } else { "It doesn't pass" }
          </h3>
          <p id="finding">{wording.refuse(refusal)}</p>
        }
      }
    </div>
    if workshop.verdict is some(:passed(_)) { <Saving room={:built(workshop.draft)}/> }
  </section>
}

view Saving(room: RoomKey) {
  var name = progress.listed_name(room) else ""
  live is_too_long = Name.of(@name) is none

  <form on.submit={if not @is_too_long { naming.save_as(room, @name) }}>
    <input
      aria-label="Name"
      placeholder="Name your room"
      autocomplete="off"
      dir="auto"
      aria-invalid={if @is_too_long { "true" }}
      value={edit @name}
    />
    <button class.primary={progress.listed_name(room) != @name} disabled={@is_too_long}>
      "Save"
    </button>
  </form>
  if @is_too_long {
    <p class="danger" role="alert">"A name can have up to {max_name_length} characters."</p>
  }
  if progress.listed_name(room) is some(saved) { <Sending key={saved} room={room} name={saved}/> }
}

view Sending(room: RoomKey, name: Str) {
  var link = naming.full_link(room)

  <div id="sending" class="sending" on.mount={Window.scroll_into_view("sending")}>
    <p id="saved" role="status">"Saved in My rooms as “{wording.room_name(name)}”."</p>
    <input aria-label="Link" readonly value={@link}/>
    <button on.click={copying.copy_text(@link)}><Icon name={icons.link}/>"Copy link"</button>
    <button on.click={navigation.go_to(room)}><Icon name={icons.play}/>"Play it"</button>
  </div>
}
