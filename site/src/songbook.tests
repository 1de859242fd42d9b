// Going from one tune to another.
import test_tabs { open_tab }
import ./speaker { Speaker }
import ./support/driving { cards, open_tune, pipes, reading, weld }
import ./support/listening { Listener }

with test_tabs, Speaker = Listener {}

test "each tune keeps its own pipes, and a reload comes back to the same one" {
  tab = open_tab("/")
  weld(tab, ["octave"])
  open_tune(tab, "Little Lamb")
  expect pipes(tab) == ["No pipe", "No pipe", "No pipe", "No pipe"] and tab.is_disabled("Undo")
  weld(tab, ["broad"])
  tab.reload()
  expect pipes(tab) == ["No pipe", "No pipe", "No pipe", "BROAD"]
  open_tune(tab, "Hot Cross Buns")
  expect pipes(tab) == ["OCTAVE", "No pipe", "No pipe"] and reading(tab).starts_with("A3")
}

test "going from the last stand of a large organ to a small one is safe" {
  tab = open_tab("/")
  open_tune(tab, "Mountain King")
  tab.press("left")
  expect cards(tab).last() == "A4 40 cm No pipe" and reading(tab).starts_with("A4")
  open_tune(tab, "Hot Cross Buns")
  expect cards(tab).size == 3 and reading(tab).starts_with("G3")
}
