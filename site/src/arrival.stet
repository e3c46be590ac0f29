// Coming to a room or a trial.
//
// However the player comes to a room, the game begins there anew, from the moves that any tab last
// saved. There are three ways to come: the address changes, Back or Forward leads to the room
// that's open, or the player chooses that room. The last counts only if another tab has played it.
import router
import worker
import ./address
import ./bookkeeping
import ./catalog
import ./checks { Refusal }
import ./coach
import ./current { Setting }
import ./game
import ./links { RoomKey }
import ./naming
import ./progress
import ./workshop

// Why the address's room didn't pass its check.
pub var refusal: Refusal? = none

task by_address {
  restart on address.place

  // Nothing goes on unseen in the room that's being left.
  game.stand_still()
  coach.ask.stop()
  @refusal = none

  match address.place {
    :room(key) => await open_room(key)
    :trial => {
      draft = workshop.draft.sketch() else return router.replace(address.workshop_link)
      game.begin(:trial(draft))
    }
    :workshop | :nowhere(_) => {}
  }
}

// The place doesn't change if the browser has kept the whole page, or if both entries of the
// history are for this room.
task by_history {
  loop {
    await Window.wait_for(["pageshow", "popstate"])
    if current.is_on_screen and address.room is not none { game.begin(current.setting) }
  }
}

pub fn by_choosing_open_room() {
  if current.is_on_screen and not bookkeeping.is_last_saved(game.attempt) {
    game.begin(current.setting)
  }
}

fn open_room(key: RoomKey) {
  if address.is_bare { router.replace(naming.link_to(key)) }

  // A numbered room can't be refused, so it's remembered even if the page is left as it's made.
  if key is :numbered(_) { progress.remember_room(key) }
  setting = (await setting_for(key)) catch reason {
    @refusal = reason
    return
  }

  game.begin(setting)
  if key is :built(_) {
    naming.list_if_new(key)
    progress.remember_room(key)
  }
}

// A hard room takes a moment to make, so that's done off the page's own thread if it can be.
fn setting_for(key: RoomKey) -> Setting {
  if key == current.key { return current.setting }
  match (await worker.run(() => catalog.make(key))) else catalog.make(key) {
    :passed(room) => :room(key, room)
    :refused(reason) => fail reason
  }
}
