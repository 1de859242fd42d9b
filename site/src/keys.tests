import test_tabs { open_tab }
import ./helpers { Listener, pipes, spell, weld }
import ./speaker { Speaker }

with test_tabs, Speaker = Listener {}

test "a word can be typed after a look at the menu of tunes" {
  tab = open_tab("/")
  tab.click("Tune")
  tab.press("escape")
  weld(tab, ["octave"])
  expect pipes(tab)[0] == "OCTAVE"
}

test "Enter welds after a click to hear the tune" {
  tab = open_tab("/")
  spell(tab, "octave")
  tab.click("Hear the tune")
  tab.press("enter")
  expect pipes(tab)[0] == "OCTAVE"
}
