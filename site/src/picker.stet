// The dialog in which a room is chosen.
import icons { Icon }
import widgets/dialog { Dialog }
import widgets/tabs
import ./address
import ./dialogs { DialogHeader }
import ./links { RoomKey }
import ./my_rooms { MyRooms }
import ./navigation
import ./progress
import ./result { StarRow }
import ./zones { RoomId, Zone }

const rooms_per_page = 24

type Section = zone(Zone) | mine

const sections = Zone.all.map(zone => Section.zone(zone)) + [Section.mine]

pub view Picker(on.close) {
  var section = section_of(address.room else progress.last_room())

  fn pick(key: RoomKey) {
    navigation.go_to(key)
    on.close()
  }

  <Dialog class="picker" aria-label="Choose a room" on.close={on.close()}>
    <DialogHeader title="Choose a room" on.close={on.close()}>
      <button
        class="to-workshop"
        on.click={
          navigation.open_workshop()
          on.close()
        }
      >
        <Icon name={icons.pencil_ruler}/>"Workshop"
      </button>
    </DialogHeader>
    <tabs.Tabs
      id="zones"
      aria-label="Zones"
      items={sections}
      selected={@section}
      on.select={@section = value}
    >
      view label(tab) {
        if tab is :zone(zone) { {zone.title} } else { "My rooms" }
      }
    </tabs.Tabs>
    <tabs.Panel id="zones">
      match @section {
        :zone(zone) => <Shelf key={zone} zone={zone} on.pick={pick(:numbered(value))}/>
        :mine => <MyRooms on.pick={pick(value)}/>
      }
    </tabs.Panel>
  </Dialog>
}

fn section_of(key: RoomKey) -> Section {
  if key is :numbered(id) { :zone(id.zone) } else { :mine }
}

// A zone's rooms, a page at a time.
view Shelf(zone: Zone, on.pick: RoomId) {
  var first = first_on_page(
    if address.room is some(:numbered(id)) and id.zone == zone { id.number } else { 1 }
  )
  live last = min(@first + rooms_per_page - 1, zone.room_count())

  <div class="shelf">
    <p>
      {zone.blurb}
      <span class="badge" id="zone-stars">
        {progress.scores.stars_in(zone).with_noun("star", "stars")}
      </span>
    </p>
    <div class="doors">
      for number in @first..=@last {
        <Door id={RoomId { zone, number }} on.pick={on.pick(value)}/>
      }
    </div>
    if zone.room_count() > rooms_per_page {
      <footer>
        <button disabled={@first == 1} on.click={@first -= rooms_per_page}>"Earlier"</button>
        <button disabled={@last == zone.room_count()} on.click={@first += rooms_per_page}>
          "Later"
        </button>
        <button on.click={on.pick(RoomId { zone, number: 1 + Random.below(zone.room_count()) })}>
          <Icon name={icons.dices}/>"Surprise me"
        </button>
      </footer>
    }
  </div>
}

fn first_on_page(number: Int) -> Int { number - (number - 1) % rooms_per_page }

view Door(id: RoomId, on.pick: RoomId) {
  stars = progress.scores.best(:numbered(id))?.stars else 0

  <button
    class="door plain"
    class.done={stars > 0}
    aria-label="{id.title()}, {stars.with_noun("star", "stars")}"
    aria-current={if address.place == :room(:numbered(id)) { "true" }}
    on.click={on.pick(id)}
  >
    <strong>"{id.number}"</strong>
    <StarRow count={stars}/>
  </button>
}
