import test_tabs { css, open_tab, wait }
import ./playing { Silence, go_to, hold_key, on_ladder }

with test_tabs, Speaker = Silence {}

test "a call that hasn't been sent outlasts a reload, and a look at another evening" {
  tab = open_tab("/")
  playing.blow(tab, "4 10 8--")
  if each(true, false) {
    tab.reload()
  } else {
    tab.click("Evening 1")
    tab.click("Go to evening 2")
    tab.back()
  }

  expect on_ladder(tab) == "4, 10, 8 for 3 beats"
}

type Night = Int where 1 <= it <= 3

type Step =
  | hold(Harmonic, Beats)
  | command(Command)
  | take_up_first_call
  | go_to(Night)
  | reload
  | reopen

table Command | keys: Str {
  earlier     | "left"
  higher      | "up"
  longer      | "shift+right"
  remove      | "backspace"
  clear       | "shift+backspace"
  send        | "enter"
}

type Steps = List<Step> where it.size <= 10

// This compares the page only with itself, so it has no need to know what each edit does.
test "however an evening is left, its ladder is the same on coming back" (steps: Steps) {
  set_time_limit(120s)
  var tab = open_tab("/?evening=1")
  var night: Night = 1
  var ladders: List<Text> = ["", "", ""]
  for step in steps + [:reopen, :go_to(2), :go_to(1)] {
    tab.set_frame_rate(2)
    match step {
      :hold(harmonic, beats) => hold_key(tab, Note { harmonic, beats })
      :command(command) => tab.press_in(css("#ladder"), command.keys)
      :take_up_first_call => if tab.count(css(".past")) == 1 {
        tab.press_in("Take up call 1", "enter")
      }
      :go_to(other) => {
        go_to(tab, other)
        night = other
      }
      :reload => tab.reload()
      :reopen => {
        tab.close()
        tab = open_tab("/?evening={night}")
      }
    }

    if step is :go_to(_) | :reload | :reopen { expect on_ladder(tab) == ladders[night - 1] }
    ladders[night - 1] = on_ladder(tab)
  }
}

test "tabs keep their own ladders, and each evening's latest edit is saved" {
  (one, other, elsewhere) = (open_tab("/"), open_tab("/"), open_tab("/?evening=2"))
  one.key_down("a")
  elsewhere.key_down("d")
  wait(400ms)
  one.key_up("a")
  elsewhere.key_up("d")
  other.press("s")
  expect [one, other, elsewhere].map(on_ladder) == ["4 for 2 beats", "5", "6 for 2 beats"]
  for tab in [one, other, elsewhere] { tab.reload() }
  expect [one, other, elsewhere].map(on_ladder) == ["5", "5", "6 for 2 beats"]
}

test "a saved draft is refused if it outlasts a breath, or its cursor is on no note" {
  (size, cursor, shown) = each((3, 2, 3), (4, 2, 0), (3, 3, 0))
  notes = List.filled(size, `{"harmonic":4,"beats":4}`).join(",")
  tab = open_tab("/")
  tab.store(:local, "alphorn-drafts", "[[1,\{\"notes\":[{notes}],\"cursor\":{cursor}\}]]")
  tab.reload()
  expect tab.count(css(".bar")) == shown
}
