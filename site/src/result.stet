// The card that says how a clearance went.
import icons { Icon }
import ./game
import ./navigation
import ./progress
import ./wording

pub view Result() {
  moves = game.attempt.moves.size

  <section class="result" aria-label="Result">
    <header>
      <h3>"Room cleared"</h3>
      <StarRow count={game.room.stars(moves)}/>
    </header>
    <p id="verdict" role="status">{wording.verdict(game.room, moves)}</p>
    <p id="feats" class="muted">{wording.feats(game.attempt.tally)}</p>
    <button class="primary" autofocus on.click={navigation.go_on()}>
      "On to {game.id.next().title()}" <Icon name={icons.arrow_right}/>
    </button>
    if game.id.zone != :training and game.id.zone.harder() is some(zone) {
      <button class="ghost" on.click={navigation.go_to(progress.scores.first_uncleared(zone))}>
        "Something harder: {zone.title}"
      </button>
    }
  </section>
}

pub view StarRow(count: Int) {
  <span class="stars" role="img" aria-label="{count} of 3 stars">
    for star in 1..=3 {
      <span class.earned={star <= count} style.--order={star}><Icon name={icons.star}/></span>
    }
  </span>
}
