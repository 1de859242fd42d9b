// Writing, editing and deleting a tune, in one tab.
import test_tabs { BrowserTab, css, open_tab, role, wait }
import ./melody { Note }
import ./support/driving {
  best_stars, delete_tune, edit_melody, laid_out, open_editor, open_title, open_tune, own_titles,
  piles, pipes, question, spell, start_writing, weld, weld_a_hint, well_into_haircut, write_tune,
}
import ./support/listening { Listener }
import ./support/samples { haircut, haircut_pipes }

with test_tabs, Speaker = Listener {}

fn shown_refusal(tab: BrowserTab) -> Text { tab.texts(css(".refusal")).join("") }

test "a tune that's typed and saved is tenth in the menu, and plays like the nine" {
  set_time_limit(120s)
  tab = open_tab("/")
  tab.set_frame_rate(4)
  weld(tab, ["octave"])
  write_tune(tab, "Haircut", haircut)
  expect open_title(tab) == "10. Haircut" and tab.is_visible("Heap no. 1")
  expect tab.texts(css(".stand .wanted"))
    == ["D3 120 ±2 cm", "E3 107 ±2 cm", "F♯3 95 ±1 cm", "G3 90 ±1 cm"]
  expect tab.count(css(".bird")) == 7 and tab.is_disabled("Undo")

  for _ in pipes(tab) { weld_a_hint(tab) }
  tab.click("Start the truck")
  wait(7s)
  expect tab.name_of(css(".verdict .rating")) == "3 of 3 stars"
  expect tab.texts(css(".verdict footer button")) == ["Back to the yard"]

  tab.reload()
  expect open_title(tab) == "10. Haircut" and pipes(tab) == haircut_pipes
  tab.click("Tune")
  expect tab.texts(role(:option))[9..] == ["10. Haircut 4 pipes", "Write a tune"]
  expect tab.name_of(css("[aria-selected=true] .rating")) == "3 of 3 stars"
  tab.press("escape")
  open_tune(tab, "Hot Cross Buns")
  tab.reload()
  expect pipes(tab) == ["OCTAVE", "No pipe", "No pipe"]
}

test "typing picks up no pieces, and Cancel changes nothing" {
  tab = open_tab("/")
  weld(tab, ["octave"])
  spell(tab, "tw")
  saved = tab.stored(:unsent, "garage")
  start_writing(tab)
  expect tab.is_focused("Title")
  spell(tab, "ice")
  tab.press_in("Slow", "i")
  tab.press("ctrl+z")
  tab.type("Melody", haircut)
  tab.click("Cancel")
  expect laid_out(tab) == "TW" and own_titles(tab) == []
  expect tab.stored(:unsent, "garage") == saved and tab.stored(:unsent, "tunes") is none
  tab.click("Undo")
  expect laid_out(tab) == "OCTAVE"

  start_writing(tab)
  expect tab.value("Title") == "" and tab.value("Melody") == ""
  expect tab.texts(css(".segmented [aria-pressed=true]")) == ["Medium"]
}

test "Save says why it refuses a tune, and keeps what was written" {
  tab = open_tab("/")
  write_tune(tab, "   ", "- G3  h3 C5")
  expect shown_refusal(tab) == "Give it a title of up to 30 characters."
  tab.type("Title", " Haircut ")
  expect shown_refusal(tab) == ""
  tab.click("Fast")
  tab.press_in("Title", "enter")
  expect shown_refusal(tab) == `"h3" isn't a note from D3 to A4.`
  expect tab.value("Title") == " Haircut " and tab.value("Melody") == "- G3  h3 C5"
  expect tab.texts(css(".segmented [aria-pressed=true]")) == ["Fast"]
  expect tab.stored(:unsent, "tunes") is none

  tab.type("Melody", haircut)
  tab.press("enter")
  weld(tab, ["turtle"])
  expect open_title(tab) == "10. Haircut" and pipes(tab)[0] == "TURTLE"
}

test "two tunes that are alike have the same pieces, and pipes of their own" {
  tab = open_tab("/")
  write_tune(tab, "Haircut", haircut)
  first_piles = piles(tab)
  weld(tab, ["turtle"])
  write_tune(tab, "Haircut", "g3 - d3 D3  e3 - d3 - . . Gb3 - G3 - - -")
  expect own_titles(tab) == ["10. Haircut", "11. Haircut"] and open_title(tab) == "11. Haircut"
  expect piles(tab) == first_piles and pipes(tab)[0] == "No pipe"
  weld(tab, ["pound"])
  open_tune(tab, "10. Haircut")
  expect pipes(tab) == ["TURTLE", "No pipe", "No pipe", "No pipe"]
}

test "the cards of the lowest nine notes and the highest show their lengths" {
  (typed, wanted) = each(
    (
      "D3 Eb3 E3 F3 F#3 G3 Ab3 A3 Bb3",
      "D3 120, E♭3 113, E3 107, F3 101, F♯3 95, G3 90, A♭3 85, A3 80, B♭3 76",
    ),
    (
      "A4 G#4 G4 F#4 F4 E4 D#4 D4 Db4",
      "C♯4 64, D4 60, E♭4 57, E4 54, F4 51, F♯4 48, G4 45, A♭4 42, A4 40",
    ),
  )
  tab = open_tab("/")
  write_tune(tab, "Nine", typed)
  cards = tab.texts(css(".stand .wanted"))
  expect cards.map(card => card.words().list()[..2].join(" ")).join(", ") == wanted
}

test "birds show a draft's melody as it's written, whatever is wrong with it" {
  tab = open_tab("/")
  start_writing(tab)
  expect tab.count(css(".bird")) == 0 and tab.is_disabled("Hear the tune")
  tab.type("Melody", "g3")
  expect tab.count(css(".bird")) == 1 and tab.texts(css(".name")) == ["G3"]
  tab.type("Melody", "- A4 H3 - gb3 - . A4")
  expect tab.texts(css(".name")) == ["F♯3", "A4"]
  expect tab.count(css(".bird")) == 3 and tab.count(css(".bird[data-note=A4]")) == 2
  tab.type("Melody", Note.all.map(note => "{note.label} ").join("").repeat(4))
  expect tab.count(css(".bird")) == 80 and tab.count(css(".wire")) == 20
}

test "only one's own tune can be edited" {
  tab = open_tab("/")
  expect not tab.is_visible("Edit or delete this tune")
  write_tune(tab, "Haircut", haircut)
  open_editor(tab)
  expect tab.value("Title") == "Haircut" and tab.value("Melody") == haircut.replace("#", "♯")
  expect tab.is_visible("Delete")
  tab.click("Cancel")
  open_tune(tab, "Write a tune")
  expect not tab.is_visible("Delete")
}

test "an edit with the same set of notes keeps the heaps, pipes and stars, and asks nothing" {
  tab = well_into_haircut()
  before = piles(tab)
  open_editor(tab)
  tab.type("Title", "Two Bits")
  tab.click("Fast")
  tab.type("Melody", "G3 F#3 E3 D3")
  tab.click("Save")
  expect question(tab) == "" and open_title(tab) == "10. Two Bits" and tab.count(css(".bird")) == 4
  expect tab.is_visible("Heap no. 2") and piles(tab) == before and pipes(tab)[0] == "FAR"
  expect best_stars(tab) == 3 and tab.is_disabled("Undo")
  for button in ["Other heaps", "Back to heap no. 1"] { tab.click(button) }
  expect pipes(tab) == haircut_pipes
  open_editor(tab)
  expect tab.texts(css(".fields [aria-pressed=true]")) == ["Fast"]
}

test "an edit with other notes asks first, and a no keeps the saved tune and the draft" {
  tab = well_into_haircut()
  saved = tab.stored(:unsent, "tunes")
  edit_melody(tab, "G3 A3 B3")
  expect question(tab) == "Start this tune again?"
  if each(true, false) { tab.click("Keep writing") } else { tab.press("escape") }
  expect tab.value("Melody") == "G3 A3 B3" and tab.stored(:unsent, "tunes") == saved
  tab.click("Cancel")
  expect pipes(tab) == ["FAR", "No pipe", "No pipe", "No pipe"] and tab.is_enabled("Undo")
}

test "an agreed edit with other notes starts again at heap no. 1, and the next asks nothing" {
  tab = well_into_haircut()
  edit_melody(tab, "G3 A3 B3")
  tab.click("Start again")
  expect tab.is_visible("Heap no. 1") and pipes(tab) == ["No pipe", "No pipe", "No pipe"]
  expect not tab.is_visible(role(:button, "Other heaps"))
    and tab.is_disabled("Undo")
    and tab.is_focused(css("#yard"))
  expect best_stars(tab) == 0
  tab.click("New heap")
  edit_melody(tab, haircut)
  expect question(tab) == "" and tab.is_visible("Heap no. 1") and pipes(tab)[0] == "No pipe"
}

test "deleting always asks, and then opens Hot Cross Buns" {
  tab = open_tab("/")
  weld(tab, ["octave"])
  open_tune(tab, "Little Lamb")
  for title in ["One", "Two"] { write_tune(tab, title, haircut) }
  open_tune(tab, "10. One")
  tab.click("New heap")
  open_editor(tab)
  for button in ["Delete", "Keep it", "Cancel"] { tab.click(button) }
  expect own_titles(tab) == ["10. One", "11. Two"]
  delete_tune(tab)
  expect open_title(tab) == "1. Hot Cross Buns" and tab.is_disabled("Undo")
  tab.reload()
  expect pipes(tab) == ["OCTAVE", "No pipe", "No pipe"] and own_titles(tab) == ["10. Two"]
}
