import test_tabs { open_tab }
import ./pages { standing }

with test_tabs

test "a reign begins at the mint in 1501" {
  tab = open_tab("/")
  tab.click("Take the crown")
  expect standing(tab) == ["1501", "30", "0 of 9", "0"]
  expect tab.is_visible("Strike this penny")
}
