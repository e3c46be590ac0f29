import test_tabs { open_tab, wait }
import ./page_helpers { is_drawn, play, text_of }

test "no command reaches the player's own moves while the solution hides them" with test_tabs {
  set_time_limit(120s)
  command = each((listed + unlisted).filter(it => it.id is not :next_room | :previous_room))
  tab = open_tab("/")
  play(tab, "UUR")
  tab.press("z")
  tab.press("v")
  wait(1s)
  tab.press(command.keys.replace("mod", "ctrl"))
  tab.press("escape")
  wait(10s)
  expect text_of(tab, "#moves") == "2" and is_drawn(tab, ".keeper", 1, 2)
  expect tab.is_enabled("Redo")
}
