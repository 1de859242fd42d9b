// One tune's editor, open in two tabs at once.
import test_tabs { BrowserTab, css, open_tab }
import ./helpers { Listener, open_editor, open_title, pipes, weld, write_tune }
import ./speaker { Speaker }

with test_tabs, Speaker = Listener {}

const replace_it = "Another tab has changed this tune. Replace it?"
const start_again = "Start this tune again?"
const no_pipes: List<Text> = ["No pipe", "No pipe", "No pipe"]

// What the page is asking, or "" if nothing.
fn question(tab: BrowserTab) -> Text { tab.texts(css("dialog.confirm h2")).join("") }

fn open_steps_twice() -> (BrowserTab, BrowserTab) {
  first = open_tab("/")
  write_tune(first, "Steps", "G3 A3 B3")
  (first, open_tab("/"))
}

fn save_with(tab: BrowserTab, field: Str, typed: Str) {
  tab.type(field, typed)
  tab.click("Save")
}

// The tune that's open, as its editor shows it.
fn title_and_melody(tab: BrowserTab) -> (Text, Text) {
  open_editor(tab)
  shown = (tab.value("Title"), tab.value("Melody"))
  tab.click("Cancel")
  shown
}

test "Save asks before it replaces another tab's melody, and asks again after a no" {
  (first, second) = open_steps_twice()
  weld(first, ["locket"])
  for tab in [first, second] { open_editor(tab) }
  save_with(first, "Melody", "G3 A3 B3 A3 G3 - - -")
  save_with(second, "Title", "Stairs")
  expect question(second) == replace_it
  if each(true, false) { second.click("Keep writing") } else { second.press("escape") }
  expect second.value("Title") == "Stairs" and second.value("Melody") == "G3 A3 B3"
  expect title_and_melody(first) == ("Steps", "G3 A3 B3 A3 G3 - - -")

  second.click("Save")
  expect question(second) == replace_it
  second.click("Replace it")
  for tab in [first, second] {
    expect title_and_melody(tab) == ("Stairs", "G3 A3 B3") and pipes(tab)[0] == "LOCKET"
  }
}

test "Save doesn't ask about another tab's pipes and heaps, or an edit that's the same as its own" {
  (first, second) = open_steps_twice()
  open_editor(second)
  weld(first, ["locket"])
  first.click("New heap")
  save_with(second, "Title", "Stairs")
  expect question(second) == "" and open_title(second) == "10. Stairs"
  for button in ["Other heaps", "Back to heap no. 1"] { second.click(button) }
  expect pipes(second)[0] == "LOCKET"

  for tab in [first, second] { open_editor(tab) }
  for tab in [first, second] {
    for button in ["Fast", "Save"] { tab.click(button) }
    expect question(tab) == "" and open_title(tab) == "10. Stairs"
  }
}

test "Save asks about both another tab's edit and its pipes, before anything changes" {
  (first, second) = open_steps_twice()
  for tab in [first, second] { open_editor(tab) }
  save_with(first, "Melody", "G3 A3 C4")
  weld(first, ["so"])
  second.type("Title", "Stairs")

  for yeses in 0..=2 {
    second.click("Save")
    for i, (asked, yes) in [(replace_it, "Replace it"), (start_again, "Start again")] {
      if i > yeses { break }
      expect question(second) == asked
      expect title_and_melody(first) == ("Steps", "G3 A3 C4") and pipes(first)[0] == "SO"
      second.click(if i < yeses { yes } else { "Keep writing" })
    }
  }

  for tab in [first, second] {
    expect title_and_melody(tab) == ("Stairs", "G3 A3 B3")
    expect tab.is_visible("Heap no. 1") and pipes(tab) == no_pipes
  }
}
