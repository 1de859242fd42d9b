// Music in one tab, while another tab works.
import test_tabs { BrowserTab, open_tab, wait }
import ./helpers { Listener, open_title, pipes, start_writing, weld }
import ./speaker { Speaker }

with test_tabs, Speaker = Listener {}

fn is_playing(tab: BrowserTab) -> Bool {
  tab.is_visible("Stop the truck") or tab.is_visible("Hush the birds")
}

// Checks that music which began just now is still playing a moment before its end, and no longer.
fn expect_to_last(tab: BrowserTab, duration: Duration) {
  stops = Speaker.heard.count(heard => heard == "stop")
  wait(duration - 100ms)
  expect is_playing(tab) and Speaker.heard.count(heard => heard == "stop") == stops
  wait(200ms)
  expect not is_playing(tab)
}

test "a friend's truck and birds play on while another tab works on one's own" {
  (own, friend) = (open_tab("/"), open_tab("/?truck=joy.1.bare.bare.bare.bare.bare"))
  for tab in [own, friend] { tab.set_frame_rate(1) }
  for button in ["Start the truck", "Hear the tune"] {
    friend.click(button)
    if button == "Start the truck" { weld(own, ["octave"]) }
    for deed in ["New heap", "Undo"] { own.click(deed) }
    expect is_playing(friend)
    expect_to_last(friend, 700ms + 200ms * 64 + 500ms)
  }

  friend.click("Go to my own truck")
  expect open_title(friend) == "1. Hot Cross Buns" and pipes(friend)[0] == "OCTAVE"
}

test "a draft is whistled to its end through another tab's weld, which does stop one's own truck" {
  set_time_limit(120s)
  (first, second) = (open_tab("/"), open_tab("/"))
  for tab in [first, second] { tab.set_frame_rate(1) }
  start_writing(second)
  second.type("Melody", "G3 A3 B3 ".repeat(20))
  second.click("Hear the tune")
  weld(first, ["octave"])
  expect is_playing(second)
  expect_to_last(second, 700ms + 300ms * 60 + 500ms)

  for button in ["Cancel", "Start the truck"] { second.click(button) }
  expect is_playing(second)
  weld(first, ["twice"])
  expect not is_playing(second) and Speaker.heard.last() == "stop"
  expect pipes(second) == ["OCTAVE", "TWICE", "No pipe"]
}
