// What happens to a reign that couldn't be saved.
import test_tabs { BrowserTab }
import ./pages { move_on, open_reign, says_unsaved, standing, text_of }

with test_tabs

// She stays in Crownbridge, and approaches the laundress if there's an errand.
fn move_at_home(tab: BrowserTab) {
  for step in ["Stay in Crownbridge", "Approach the laundress"] {
    if tab.is_visible(step) {
      tab.click(step)
      return
    }
  }

  move_on(tab)
}

fn is_on_map(tab: BrowserTab, year: Int) -> Bool { tab.is_visible("Where will you spend {year}?") }

test "every screen says that the reign isn't saved, until it is" {
  tab = open_reign(7)
  tab.set_storage_full(true)
  while not is_on_map(tab, 1505) {
    move_at_home(tab)
    expect says_unsaved(tab)
    if tab.is_visible("Dismiss") { tab.click("Dismiss") }
  }

  tab.set_storage_full(false)
  expect says_unsaved(tab)
  move_at_home(tab)
  expect not says_unsaved(tab)
  tab.click("Let the year pass")
  tab.reload()
  expect text_of(tab, "h2") == "The mint asks how you should look"
  expect standing(tab)[0] == "1506" and standing(tab)[3] == "10"
}
