import test_tabs { open_tab, wait }
import ./page_helpers { is_drawn, play, text_of }

test "no command reaches the player's own moves while the solution hides them" with test_tabs {
  set_time_limit(120s)
  command = each((listed + unlisted).filter(it => it.id is not :next_room | :previous_room))
  tab = open_tab("/")
  play(tab, "UUR")
  tab.press("z")
  tab.press("v")
  wait(1s)
  tab.press(command.keys.replace("mod", "ctrl"))
  tab.press("escape")
  wait(10s)
  expect text_of(tab, "#moves") == "2" and is_drawn(tab, ".keeper", 1, 2)
  expect tab.is_enabled("Redo")
}

test "W, A, S and D move the keeper, Ctrl+Z undoes and Ctrl+Shift+Z redoes" with test_tabs {
  tab = open_tab("/")
  for key in ["w", "s", "d", "s", "a"] { tab.press(key) }
  expect text_of(tab, "#moves") == "5" and is_drawn(tab, ".keeper", 1, 5)
  tab.press("ctrl+z")
  expect text_of(tab, "#moves") == "4"
  tab.press("ctrl+shift+z")
  expect text_of(tab, "#moves") == "5"
}
