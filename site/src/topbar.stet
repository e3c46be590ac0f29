// The bar across the top of the page.
import icons { Icon }
import ./dialogs
import ./navigation
import ./pieces { CrateArt }
import ./progress
import ./sounds

pub view TopBar() {
  <header>
    <svg class="logo" viewBox="-42 -42 84 84" aria-hidden="true">
      <CrateArt spin={:clockwise}/>
    </svg>
    <h1>"The Gyroscope Warehouse"</h1>
    <RoomButtons/>
    <IconButton
      label={if sounds.is_muted { "Turn the sound on" } else { "Turn the sound off" }}
      keys="M"
      on.click={sounds.toggle()}
    >
      <Icon name={if sounds.is_muted { icons.volume_x } else { icons.volume_2 }}/>
    </IconButton>
    <IconButton label="How to play" keys="?" on.click={dialogs.open(:help)}>
      <Icon name={icons.circle_question_mark}/>
    </IconButton>
  </header>
}

view RoomButtons() {
  <nav aria-label="Rooms">
    <IconButton
      label="Go back a room"
      keys="P"
      disabled={navigation.previous_room is none}
      on.click={navigation.go_to_previous()}
    >
      <Icon name={icons.chevron_left}/>
    </IconButton>
    <button
      aria-label="Choose a room"
      data-tip="Choose a room"
      data-tip-keys="L"
      on.click={dialogs.open(:picker)}
    >
      "Rooms"
      <span class="total">
        <Icon name={icons.star}/><span id="total-stars">"{progress.scores.total_stars()}"</span>
      </span>
    </button>
    <IconButton
      label="Skip to the next room"
      keys="N"
      disabled={navigation.next_room is none}
      on.click={navigation.go_to_next()}
    >
      <Icon name={icons.chevron_right}/>
    </IconButton>
  </nav>
}

view IconButton(label: Str, keys: Str, children: view(), ...button) {
  <button class="icon" aria-label={label} data-tip={label} data-tip-keys={keys} ...>
    children()
  </button>
}
