// What the page shows when its address doesn't lead to a room.
import icons { Icon }
import ./dialogs
import ./navigation
import ./progress

pub view Trouble(title: Str, reason: Str) {
  <main class="trouble">
    <Icon name={icons.construction}/>
    <div role="alert">
      <h2>{title}</h2>
      <p>{reason}</p>
    </div>
    <div class="row">
      <button class="primary" on.click={navigation.go_to(progress.last_room())}>
        "Go to your last room"
      </button>
      <button on.click={dialogs.open(:picker)}>"See all the rooms"</button>
    </div>
  </main>
}
