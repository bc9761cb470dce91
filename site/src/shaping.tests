import test_tabs { BrowserTab, css, open_tab, wait }
import ./playing { Silence, on_ladder }

with test_tabs, Speaker = Silence {}

test "a call that hasn't been sent outlasts a reload, and a look at another evening" {
  tab = open_tab("/")
  playing.blow(tab, "4 10 8--")
  if each(true, false) {
    tab.reload()
  } else {
    tab.click("Evening 1")
    tab.click("Go to evening 2")
    tab.back()
  }

  expect on_ladder(tab) == "4, 10, 8 for 3 beats"
}

type Night = Int where 1 <= it <= 3

type Step =
  | hold(Harmonic, Beats)
  | command(Command)
  | take_up_first_call
  | go_to(Night)
  | reload
  | reopen

table Command | keys: Str {
  earlier     | "left"
  higher      | "up"
  longer      | "shift+right"
  remove      | "backspace"
  clear       | "shift+backspace"
  send        | "enter"
}

type Steps = List<Step> where it.size <= 10

fn go_to(tab: BrowserTab, night: Night) {
  tab.press_in(css("[aria-haspopup=dialog]"), "enter")
  tab.press_in(css(".evenings button", text: "{night}"), "enter")
}

// This compares the page only with itself, so it has no need to know what each edit does.
test "however an evening is left, its ladder is the same on coming back" (steps: Steps) {
  set_time_limit(120s)
  var tab = open_tab("/?evening=1")
  var night: Night = 1
  var ladders: List<Text> = ["", "", ""]
  for step in steps + [:reopen, :go_to(2), :go_to(1)] {
    tab.set_frame_rate(2)
    match step {
      :hold(harmonic, beats) => {
        key = ["a", "s", "d", "f", "g", "h", "j", "k", "l"][harmonic - 4]
        tab.key_down(key)
        wait(360ms * beats - 300ms)
        tab.key_up(key)
      }
      :command(command) => tab.press_in(css("#ladder"), command.keys)
      :take_up_first_call => if tab.count(css(".past")) == 1 {
        tab.press_in("Take up call 1", "enter")
      }
      :go_to(other) => {
        go_to(tab, other)
        night = other
      }
      :reload => tab.reload()
      :reopen => {
        tab.close()
        tab = open_tab("/?evening={night}")
      }
    }

    if step is :go_to(_) | :reload | :reopen { expect on_ladder(tab) == ladders[night - 1] }
    ladders[night - 1] = on_ladder(tab)
  }
}
