// The mute, and how it's kept from one visit to the next.
import test_tabs { BrowserTab, open_tab }
import ./playing { Silence }
import ./speaker { Speaker }

with test_tabs, Speaker = Silence {}

test "the sound can be turned off and on" {
  tab = open_tab("/")
  tab.click("Mute")
  tab.click("Mute")
  expect Speaker.set_muted.calls.map(call => call.args.is_muted) == [true, false]
}

// Whether the button shows the mute, and whether the speaker was last told to keep it.
fn mute_of(tab: BrowserTab, since_call: Int) -> (Bool, Bool) {
  told = Speaker.set_muted.calls[since_call..].last()?.args.is_muted else false
  (tab.attribute("Mute", "aria-pressed") == "true", told)
}

test "a reload keeps the mute, and then keeps the sound" {
  tab = open_tab("/")
  for is_muted in [true, false] {
    tab.click("Mute")
    opened_at = Speaker.set_muted.calls.size
    tab.reload()
    expect mute_of(tab, opened_at) == (is_muted, is_muted)
  }
}

type Step = toggle | reload | reopen | fill_storage

test "a visit opens with the last mute that could be saved, and the button always works" {
  set_time_limit(120s)
  steps: List<Step> = [each(Step.all), each(Step.all), each(Step.all)]
  var tab = open_tab("/")
  var is_muted = false, saved = false, is_full = false, opened_at = 0
  for step in steps + [:reopen] {
    expect mute_of(tab, opened_at) == (is_muted, is_muted)
    if step is :reload | :reopen {
      (is_muted, opened_at) = (saved, Speaker.set_muted.calls.size)
    }

    match step {
      :toggle => {
        tab.press_in("Mute", "enter")
        is_muted = not is_muted
        if not is_full { saved = is_muted }
      }
      :reload => tab.reload()
      :reopen => {
        tab.close()
        tab = open_tab("/?evening=2")
      }
      :fill_storage => is_full = true
    }

    tab.set_storage_full(is_full)
  }

  expect mute_of(tab, opened_at) == (is_muted, is_muted)
}

test "a tab keeps its own mute until it's reloaded" {
  (one, other) = (open_tab("/"), open_tab("/"))
  one.click("Mute")
  expect other.attribute("Mute", "aria-pressed") == "false" and Speaker.set_muted.calls.size == 1
  other.reload()
  expect mute_of(other, 1) == (true, true)
}

test "the mute is saved again after a failure, though another tab has saved its own" {
  one = open_tab("/")
  one.set_storage_full(true)
  for _ in 0..2 { one.press_in("Mute", "enter") }
  one.set_storage_full(false)
  other = open_tab("/")
  for _ in 0..2 { other.press_in("Mute", "enter") }
  one.press_in("Mute", "enter")
  other.reload()
  expect other.attribute("Mute", "aria-pressed") == "true"
}
