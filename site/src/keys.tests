import test_tabs { open_tab, role }
import ./speaker { Speaker }
import ./support/driving { laid_out, pipes, spell, weld }
import ./support/listening { Listener }

with test_tabs, Speaker = Listener {}

test "a word can be typed after a look at the menu of tunes" {
  tab = open_tab("/")
  tab.click("Tune")
  tab.press("escape")
  weld(tab, ["octave"])
  expect pipes(tab)[0] == "OCTAVE"
}

test "Enter welds after a click to hear the tune" {
  tab = open_tab("/")
  spell(tab, "octave")
  tab.click("Hear the tune")
  tab.press("enter")
  expect pipes(tab)[0] == "OCTAVE"
}

test "no button that's been clicked takes the Enter that should weld" {
  tab = open_tab("/")
  weld(tab, ["cow"])
  spell(tab, "suns")
  along_the_top = ["Hear the tune", "Start the truck", "Copy a link", "Workshop noises"]
  below = ["Cut up COW on G3", "Hint", "Put back the last piece", "Put back piece 4, S"]
  tab.click(if each(true, false) { each(along_the_top) } else { each(below) })
  tab.press("enter")
  expect pipes(tab).any(word => word.starts_with("SUN"))
}

test "a letter reaches the bench from wherever Tab can go" {
  set_time_limit(120s)
  tab = open_tab("/")
  weld(tab, ["cow"])
  tab.click("New heap")
  weld(tab, ["spur"])
  spell(tab, "so")
  for stop in 0..tab.count(role(:button)) {
    tab.focus("Tune")
    for _ in 0..stop { tab.press("tab") }
    tab.press("n")
    expect laid_out(tab) == "SON" and tab.count(role(:option)) + tab.count(role(:menuitem)) == 0
    tab.press("backspace")
  }
}

test "keys that are pressed in the menu of tunes don't reach the bench" {
  tab = open_tab("/")
  spell(tab, "co")
  tab.click("Tune")
  tab.press("t")
  tab.press("escape")
  expect laid_out(tab) == "CO"
}
