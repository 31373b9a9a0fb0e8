// These use the page by its keyboard alone.
import test_tabs { open_tab }
import ./looking { is_on }

with test_tabs

test "holding H down hurries the bus" {
  tab = open_tab("/")
  tab.key_down("h")
  tab.key_repeat("h")
  expect is_on(tab, "Hurry")
}
