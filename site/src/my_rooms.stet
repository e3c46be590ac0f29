// The picker's list of the rooms that the player has saved or been sent.
import icons { Icon }
import router
import widgets/dialog
import ./address
import ./drawings { Drawing }
import ./links { RoomKey }
import ./naming
import ./navigation
import ./progress
import ./result { StarRow }
import ./wording

pub view MyRooms(on.pick: RoomKey) {
  <div class="my-rooms" tabindex="-1">
    if progress.my_rooms.is_empty() {
      <p>"The rooms that you save in the workshop, or open from a link, will be listed here."</p>
      return
    }
    <p>"Rooms that you've saved or been sent. Their stars don't count toward your total."</p>
    <ul>
      for (room, name) in progress.my_rooms key room.slug() {
        <Row room={room} name={wording.room_name(name)} on.pick={on.pick(room)}/>
      }
    </ul>
  </div>
}

view Row(room: RoomKey, name: Str, on.pick) {
  best = progress.scores.best(room)

  <li aria-current={if room == address.room { "true" }}>
    <button class="plain open" aria-label="Play {name}" on.click={on.pick()}>
      if room is :built(drawing) { <Thumbnail drawing={drawing}/> }
      <span class="about">
        <strong dir="auto">{name}</strong>
        <small>
          <StarRow count={best?.stars else 0}/>
          if best is some(it) { "Best: {wording.moves(it.moves)}" } else { "Not cleared yet" }
        </small>
      </span>
    </button>
    <button class="icon ghost" aria-label="Remove {name}" on.click={ask_to_remove(room, name)}>
      <Icon name={icons.trash_2}/>
    </button>
  </li>
}

action ask_to_remove(room: RoomKey, name: Text) {
  skip if running

  is_sure = await dialog.confirm(
    "Remove “{name}”?",
    detail: "Only its link will bring it back.",
    accept: "Remove",
    is_destructive: true,
  )

  if is_sure { remove(room) }
}

// Leaves the room too, if it's the one that's open, since a reload there would list it again.
fn remove(room: RoomKey) {
  neighbor = navigation.room_after(room) else navigation.room_before(room)
  progress.unlist_room(room)
  if room == address.room {
    router.replace(naming.link_to(neighbor else progress.last_room()))
  }
}

// The board's own art would be a blur at this size, so each piece is a dot of its color.
view Thumbnail(drawing: Drawing) {
  <svg class="thumbnail" viewBox="0 0 {drawing.width} {drawing.height}" aria-hidden="true">
    for i, square in drawing.squares if square != :wall key i {
      (x, y) = (i % drawing.width, i / drawing.width)
      <rect class.on-pad={square.has_pad} x={x} y={y} width="1" height="1"/>
      if square.piece is not none {
        <circle data-square={square.name} cx="{x}.5" cy="{y}.5" r="0.36"/>
      }
    }
  </svg>
}
