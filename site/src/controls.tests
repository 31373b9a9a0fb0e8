// These use the page by its keyboard alone.
import test_tabs { css, open_tab, wait }
import ./looking { is_on, open_ride }

with test_tabs

test "holding H down hurries the bus" {
  tab = open_tab("/")
  tab.key_down("h")
  tab.key_repeat("h")
  expect is_on(tab, "Hurry")
}

test "each shortcut does what one click on its button does, however long it's held" {
  (command, pressed) = (commands[each(0..commands.size)], css("[aria-pressed=true]"))
  clicked = open_tab("/")
  clicked.click(command.label)
  held = open_tab("/")
  held.key_down(command.keys)
  for _ in 0..4 {
    expect held.texts(pressed) == clicked.texts(pressed)
    held.key_repeat(command.keys)
  }
}

test "the left arrow looks back along the land" {
  set_time_limit(3m)
  tab = open_ride()
  wait(25s)
  tab.press("left")
  expect tab.is_visible("Back to the bus")
}
