// Music in one tab, while another tab works.
import test_tabs { BrowserTab, open_tab, wait }
import ../speaker { Speaker }
import ../support/driving {
  copied_address, delete_tune, edit_melody, laid_out, open_editor, open_title, open_tune, pipes,
  spell, start_writing, weld, write_tune,
}
import ../support/listening { Listener }
import ../support/planting { open_saved_steps }

with test_tabs, Speaker = Listener {}

fn is_playing(tab: BrowserTab) -> Bool {
  tab.is_visible("Stop the truck") or tab.is_visible("Hush the birds")
}

// Checks that music which began just now is still playing a moment before its end, and no longer.
fn expect_to_last(tab: BrowserTab, duration: Duration) {
  stops = Speaker.heard.count(heard => heard == "stop")
  wait(duration - 100ms)
  expect is_playing(tab) and Speaker.heard.count(heard => heard == "stop") == stops
  wait(200ms)
  expect not is_playing(tab)
}

test "a friend's truck and birds play on while another tab works on one's own" {
  (own, friend) = (open_tab("/"), open_tab("/?truck=joy.1.bare.bare.bare.bare.bare"))
  for tab in [own, friend] { tab.set_frame_rate(1) }
  for button in ["Start the truck", "Hear the tune"] {
    friend.click(button)
    if button == "Start the truck" { weld(own, ["octave"]) }
    for step in ["New heap", "Undo"] { own.click(step) }
    expect is_playing(friend)
    expect_to_last(friend, 700ms + 200ms * 64 + 500ms)
  }

  friend.click("Go to my own truck")
  expect open_title(friend) == "1. Hot Cross Buns" and pipes(friend)[0] == "OCTAVE"
}

test "a draft is whistled to its end through another tab's weld, which does stop one's own truck" {
  set_time_limit(120s)
  (first, second) = (open_tab("/"), open_tab("/"))
  for tab in [first, second] { tab.set_frame_rate(1) }
  start_writing(second)
  second.type("Melody", "G3 A3 B3 ".repeat(20))
  second.click("Hear the tune")
  weld(first, ["octave"])
  expect is_playing(second)
  expect_to_last(second, 700ms + 300ms * 60 + 500ms)

  for button in ["Cancel", "Start the truck"] { second.click(button) }
  expect is_playing(second)
  weld(first, ["twice"])
  expect not is_playing(second) and Speaker.heard.last() == "stop"
  expect pipes(second) == ["OCTAVE", "TWICE", "No pipe"]
}

table Music     | button: Str       | is_own_truck: Bool {
  own_truck     | "Start the truck" | true
  own_birds     | "Hear the tune"   | true
  friends_truck | "Start the truck" | false
  friends_birds | "Hear the tune"   | false
  new_draft     | "Hear the tune"   | false
  edited_draft  | "Hear the tune"   | false
}

// The friend's truck is just like the player's own, but it's another truck all the same.
fn start(tab: BrowserTab, music: Music) {
  match music {
    :own_truck | :own_birds => {}
    :friends_truck | :friends_birds => {
      tab.click("Copy a link")
      tab.visit(copied_address(tab))
    }
    :new_draft => {
      start_writing(tab)
      tab.type("Melody", "G3 A3 B3")
    }
    :edited_draft => open_editor(tab)
  }

  tab.set_frame_rate(1)
  tab.click(music.button)
}

table Interruption | changes_own_truck: Bool {
  weld             | true
  cut              | true
  new_heap         | true
  rewrite          | true
  delete           | true
  lay_out          | false
  save_as_it_is    | false
  hush_noises      | false
  weld_another     | false
  write_another    | false
}

fn carry_out(tab: BrowserTab, interruption: Interruption) {
  match interruption {
    :weld => weld(tab, ["wire"])
    :cut => tab.click("Cut up LOCKET on G3")
    :new_heap => tab.click("New heap")
    :rewrite => edit_melody(tab, "B3 A3 G3")
    :delete => delete_tune(tab)
    :lay_out => spell(tab, "wire")
    :save_as_it_is => edit_melody(tab, "G3 A3 B3")
    :hush_noises => tab.click("Workshop noises")
    :weld_another => {
      open_tune(tab, "Hot Cross Buns")
      weld(tab, ["cow"])
    }
    :write_another => write_tune(tab, "Scale", "G3 A3 B3 C4")
  }
}

test "another tab stops the music just when it changes the truck that's playing" {
  set_time_limit(120s)
  (music, interruption) = (each(Music.all), each(Interruption.all))
  (listening, working) = (open_saved_steps(), open_tab("/"))
  start(listening, music)
  carry_out(working, interruption)
  is_stopped = music.is_own_truck and interruption.changes_own_truck
  expect is_playing(listening) != is_stopped and Speaker.heard.has("stop") == is_stopped
  if not is_stopped { expect_to_last(listening, 700ms + 300ms * 3 + 500ms) }
}

test "another tab's new title stops the truck and clears the bench and Undo, but keeps the pipes" {
  (first, second) = (open_tab("/"), open_tab("/"))
  write_tune(first, "Steps", "G3 A3 B3")
  weld(first, ["locket"])
  spell(first, "wi")
  first.click("Start the truck")
  expect is_playing(first) and laid_out(first) == "WI" and first.is_enabled("Undo")
  open_tune(second, "Steps")
  open_editor(second)
  second.type("Title", "Stairs")
  second.click("Save")
  expect not is_playing(first) and Speaker.heard.last() == "stop"
  expect open_title(first) == "10. Stairs" and pipes(first) == ["LOCKET", "No pipe", "No pipe"]
  expect laid_out(first) == "" and first.is_disabled("Undo")
}
