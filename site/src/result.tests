import test_tabs { css }
import ./catalog { room_for }
import ./page_helpers { open_room, play, text_of }
import ./zones

with test_tabs

test "a cleared room offers the first uncleared one of the next zone" {
  tab = open_room("dock-1")
  tab.store(:local, "gyroscope-scores", `{"bests": {"stockroom-1": {"moves": 30, "stars": 1}}}`)
  for direction in room_for(zones.RoomId { zone: :dock, number: 1 }).solution {
    tab.press(direction.name)
  }

  expect tab.is_visible("On to Loading Dock 2")
  tab.click("Something harder: Stockroom")
  expect tab.address() == "/?room=stockroom-2"
}

test "a cleared room in the Vault offers the next one, and nothing harder" {
  set_time_limit(120s)
  tab = open_room("vault-9")
  play(tab, "RUURRDUULLLLLDRD")
  expect tab.count(css(".result .earned")) == 3
  expect text_of(tab, ".result button") == "On to The Vault 10"
}
