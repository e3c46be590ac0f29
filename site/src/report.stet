// The card that says how a check went.
import icons { Icon }
import ./wording
import ./workshop

pub view Report() {
  if workshop.verdict is none and not workshop.check.running { return }
  <section
    id="report"
    class="report"
    class.passed={workshop.verdict is some(:passed(_))}
    class.refused={workshop.verdict is some(:refused(it)) and it != :too_much}
    aria-label="Check"
    key={workshop.check.running}
    on.mount={Window.scroll_into_view("report")}
  >
    <div role="status">
      match workshop.verdict {
        none => <h3><span class="spinner"></span>"Checking…"</h3>
        some(:passed(room)) => {
          <h3><Icon name={icons.circle_check}/>"It passes"</h3>
          <p id="finding">"Its shortest way takes {wording.moves(room.solution.size)}."</p>
        }
        some(:refused(refusal)) => {
          <h3>
            if refusal == :too_much { "No answer" } else { "It doesn't pass" }
          </h3>
          <p id="finding">{wording.refuse(refusal)}</p>
        }
      }
    </div>
  </section>
}
