// The bar across the top of the page.
import icons { Icon }
import ./dialogs
import ./navigation
import ./pieces { CrateArt }
import ./progress

pub view TopBar() {
  <header>
    <svg class="logo" viewBox="-42 -42 84 84" aria-hidden="true"><CrateArt spin={:clockwise}/></svg>
    <h1>"The Gyroscope Warehouse"</h1>
    <nav aria-label="Rooms">
      <button
        class="icon"
        aria-label="Go back a room"
        data-tip="Previous room"
        data-tip-keys="P"
        disabled={navigation.wanted.previous() is none}
        on.click={navigation.go_back()}
      >
        <Icon name={icons.chevron_left}/>
      </button>
      <button
        aria-label="Choose a room"
        data-tip="Choose a room"
        data-tip-keys="L"
        on.click={dialogs.open(:picker)}
      >
        "Rooms"
        <span class="total">
          <Icon name={icons.star}/><span id="total-stars">"{progress.scores.total_stars()}"</span>
        </span>
      </button>
      <button
        class="icon"
        aria-label="Skip to the next room"
        data-tip="Next room"
        data-tip-keys="N"
        on.click={navigation.go_on()}
      >
        <Icon name={icons.chevron_right}/>
      </button>
    </nav>
    <button
      class="icon ghost"
      aria-label="How to play"
      data-tip="How to play"
      data-tip-keys="?"
      on.click={dialogs.open(:help)}
    >
      <Icon name={icons.circle_question_mark}/>
    </button>
  </header>
}
