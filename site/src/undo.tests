import test_tabs { css, open_tab }
import ./helpers { Listener, bench, chosen_note, pipes, reading, weld }
import ./speaker { Speaker }

with test_tabs, Speaker = Listener {}

test "undoing welds goes back through the notes that they were for" {
  tab = open_tab("/")
  weld(tab, ["cat", "sun"])
  tab.click("Undo")
  expect bench(tab) == "SUN" and chosen_note(tab) == "A3"
  expect reading(tab) == "66 cm is 14 cm too short for A3."
  tab.press("ctrl+z")
  expect bench(tab) == "CAT" and chosen_note(tab) == "G3"
  expect reading(tab) == "36 cm is 54 cm too short for G3."
  tab.press("enter")
  expect pipes(tab) == ["CAT", "No pipe", "No pipe"]
}

test "an undone word that suits another note is still offered to it" {
  tab = open_tab("/")
  weld(tab, ["twice"])
  expect pipes(tab) == ["No pipe", "TWICE", "No pipe"]
  tab.click("Undo")
  expect chosen_note(tab) == "G3" and reading(tab) == "80 cm is dead on for A3."
  expect tab.texts(css(".tools button:not(.icon)")) == ["Weld onto A3", "G3 anyway"]
}

test "undoing a cut or a new heap chooses the note from before it" {
  tab = open_tab("/")
  weld(tab, ["octave", "twice"])
  for step in ["Cut up OCTAVE on G3", "New heap"] {
    tab.click(step)
    expect chosen_note(tab) == "G3"
    tab.click("Undo")
    expect tab.is_visible("Heap no. 1") and pipes(tab) == ["OCTAVE", "TWICE", "No pipe"]
    expect chosen_note(tab) == "B3"
  }
}
