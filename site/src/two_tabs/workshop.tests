// Two tabs' work on one tune's pipes and heaps.
import test_tabs { open_tab }
import ../garage { Garage }
import ../organ { Organ }
import ../puzzle { Puzzle }
import ../speaker { Speaker }
import ../support/driving { laid_out, open_tune, pipes, spell, weld }
import ../support/listening { Listener }
import ../support/planting { store_garage }
import ../support/samples { buns }

with test_tabs, Speaker = Listener {}

test "two tabs share a tune's pipes, and neither can undo the other's work" {
  first = open_tab("/")
  second = open_tab("/")
  weld(first, ["octave"])
  weld(second, ["twice"])
  expect pipes(first) == ["OCTAVE", "TWICE", "No pipe"] and first.is_disabled("Undo")

  spell(first, "mod")
  open_tune(second, "Little Lamb")
  weld(second, ["broad"])
  expect laid_out(first) == "MOD" and pipes(first).size == 3
}

test "undoing a new heap keeps what another tab has since welded in the old one" {
  tab = open_tab("/")
  weld(tab, ["octave"])
  tab.click("New heap")

  // A tab that was asleep hears only the last save, by when the other was back at heap 2.
  var garage = Garage {}
  garage.park(:buns, buns(["OCTAVE", "TWICE"]))
  garage.park(:buns, Organ(Puzzle(:classic(:buns), 2)))
  store_garage(tab, garage)
  tab.click("Undo")
  expect pipes(tab) == ["OCTAVE", "TWICE", "No pipe"] and tab.is_disabled("Undo")
}

test "turning the noises off in one tab quiets another's workshop, but not its editor's notes" {
  (first, second) = (open_tab("/"), open_tab("/"))
  expect second.attribute("Workshop noises", "aria-pressed") == "true"
  first.click("Workshop noises")
  expect second.attribute("Workshop noises", "aria-pressed") == "false"
  weld(second, ["octave"])
  expect pipes(second)[0] == "OCTAVE" and Speaker.heard == []
  open_tune(second, "Write a tune")
  for key in ["G3", "Dash, to hold the note", "Dot, for a rest"] { second.click(key) }
  expect Speaker.heard == ["toot 90"]
}
