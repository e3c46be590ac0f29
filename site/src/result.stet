// The card that says how a clearance went.
import icons { Icon }
import ./current
import ./dialogs
import ./game
import ./naming
import ./navigation
import ./progress
import ./rooms { Room }
import ./wording

pub view Result(room: Room) {
  moves = game.attempt.moves.size

  <Card>
    <header>
      <h3>"Room cleared"</h3>
      <StarRow count={room.stars(moves)}/>
    </header>
    <p id="verdict" role="status">{wording.verdict(room, moves)}</p>
    <p id="feats" class="muted">{wording.feats(game.attempt.tally)}</p>
    if navigation.next_room is some(next) {
      <button class="primary" autofocus on.click={navigation.go_to_next()}>
        <span class="onward">"On to {naming.title_of(next)}"</span> <Icon name={icons.arrow_right}/>
      </button>
    } else {
      <button class="primary" autofocus on.click={dialogs.open(:picker)}>
        "See all the rooms"
      </button>
    }
    if current.key is some(:numbered(id))
        and id.zone != :training
        and id.zone.harder() is some(zone) {
      <button
        class="ghost"
        on.click={navigation.go_to(:numbered(progress.scores.first_uncleared(zone)))}
      >
        "Something harder: {zone.title}"
      </button>
    }
  </Card>
}

pub view TrialResult() {
  <Card>
    <h3>"Draft cleared"</h3>
    <p id="verdict" role="status">"It took {wording.moves(game.attempt.moves.size)}."</p>
    <p id="feats" class="muted">{wording.feats(game.attempt.tally)}</p>
  </Card>
}

view Card(children: view()) {
  <section
    id="result"
    class="result"
    aria-label="Result"
    on.mount={Window.scroll_into_view("result")}
  >
    children()
  </section>
}

pub view StarRow(count: Int) {
  <span class="stars" role="img" aria-label="{count} of 3 stars">
    for star in 1..=3 {
      <span class.earned={star <= count} style.--order={star}><Icon name={icons.star}/></span>
    }
  </span>
}
