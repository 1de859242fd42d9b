// Editing and deleting a tune.
import test_tabs { css, open_tab, role }
import ./support/driving {
  best_stars, delete_tune, edit_melody, open_editor, open_title, open_tune, own_titles, piles,
  pipes, question, weld, well_into_haircut, write_tune,
}
import ./support/listening { Listener }
import ./support/samples { haircut, haircut_pipes }

with test_tabs, Speaker = Listener {}

test "only one's own tune can be edited" {
  tab = open_tab("/")
  expect not tab.is_visible("Edit or delete this tune")
  write_tune(tab, "Haircut", haircut)
  open_editor(tab)
  expect tab.value("Title") == "Haircut" and tab.value("Melody") == haircut.replace("#", "♯")
  expect tab.is_visible("Delete")
  tab.click("Cancel")
  open_tune(tab, "Write a tune")
  expect not tab.is_visible("Delete")
}

test "an edit with the same set of notes keeps the heaps, pipes and stars, and asks nothing" {
  tab = well_into_haircut()
  before = piles(tab)
  open_editor(tab)
  tab.type("Title", "Two Bits")
  tab.click("Fast")
  tab.type("Melody", "G3 F#3 E3 D3")
  tab.click("Save")
  expect question(tab) == "" and open_title(tab) == "10. Two Bits" and tab.count(css(".bird")) == 4
  expect tab.is_visible("Heap no. 2") and piles(tab) == before and pipes(tab)[0] == "FAR"
  expect best_stars(tab) == 3 and tab.is_disabled("Undo")
  for button in ["Other heaps", "Back to heap no. 1"] { tab.click(button) }
  expect pipes(tab) == haircut_pipes
  open_editor(tab)
  expect tab.texts(css(".fields [aria-pressed=true]")) == ["Fast"]
}

test "an edit with other notes asks first, and a no keeps the saved tune and the draft" {
  tab = well_into_haircut()
  saved = tab.stored(:unsent, "tunes")
  edit_melody(tab, "G3 A3 B3")
  expect question(tab) == "Start this tune again?"
  if each(true, false) { tab.click("Keep writing") } else { tab.press("escape") }
  expect tab.value("Melody") == "G3 A3 B3" and tab.stored(:unsent, "tunes") == saved
  tab.click("Cancel")
  expect pipes(tab) == ["FAR", "No pipe", "No pipe", "No pipe"] and tab.is_enabled("Undo")
}

test "an agreed edit with other notes starts again at heap no. 1, and the next asks nothing" {
  tab = well_into_haircut()
  edit_melody(tab, "G3 A3 B3")
  tab.click("Start again")
  expect tab.is_visible("Heap no. 1") and pipes(tab) == ["No pipe", "No pipe", "No pipe"]
  expect not tab.is_visible(role(:button, "Other heaps"))
    and tab.is_disabled("Undo")
    and tab.is_focused(css("#yard"))
  expect best_stars(tab) == 0
  tab.click("New heap")
  edit_melody(tab, haircut)
  expect question(tab) == "" and tab.is_visible("Heap no. 1") and pipes(tab)[0] == "No pipe"
}

test "deleting always asks, and then opens Hot Cross Buns" {
  tab = open_tab("/")
  weld(tab, ["octave"])
  open_tune(tab, "Little Lamb")
  for title in ["One", "Two"] { write_tune(tab, title, haircut) }
  open_tune(tab, "10. One")
  tab.click("New heap")
  open_editor(tab)
  for button in ["Delete", "Keep it", "Cancel"] { tab.click(button) }
  expect own_titles(tab) == ["10. One", "11. Two"]
  delete_tune(tab)
  expect open_title(tab) == "1. Hot Cross Buns" and tab.is_disabled("Undo")
  tab.reload()
  expect pipes(tab) == ["OCTAVE", "No pipe", "No pipe"] and own_titles(tab) == ["10. Two"]
}
