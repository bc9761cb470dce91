import test_tabs { open_tab }
import ./playing { Silence, on_ladder }

with test_tabs, Speaker = Silence {}

test "a call that hasn't been sent outlasts a reload, and a look at another evening" {
  tab = open_tab("/")
  playing.blow(tab, "4 10 8--")
  if each(true, false) {
    tab.reload()
  } else {
    tab.click("Evening 1")
    tab.click("Go to evening 2")
    tab.back()
  }

  expect on_ladder(tab) == "4, 10, 8 for 3 beats"
}
