import test_tabs { BrowserTab, css, open_tab }
import ./speaker { Speaker }
import ./support/driving { open_title, start_writing }
import ./support/listening { Listener }
import ./support/samples { haircut }

with test_tabs, Speaker = Listener {}

fn steps(tab: BrowserTab) -> Text { tab.texts(css(".step span")).join(" ") }

test "each of the twenty keys adds its note, and sounds it" {
  tab = open_tab("/")
  start_writing(tab)
  expect tab.is_disabled("Remove last")
  labels = "D3 E♭3 E3 F3 F♯3 G3 A♭3 A3 B♭3 B3 C4 C♯4 D4 E♭4 E4 F4 F♯4 G4 A♭4 A4"
  for label in labels.words() { tab.click(label) }
  for label in ["Dash, to hold the note", "Dot, for a rest"] { tab.click(label) }
  expect tab.value("Melody") == "{labels} - ." and steps(tab) == "{labels} - ."
  expect Speaker.heard.join(" ").replace("toot ", "")
    == "120 113 107 101 95 90 85 80 76 71 67 64 60 57 54 51 48 45 42 40"
  expect tab.count(css(".bird")) == 20
    and tab.is_visible("22 of 64 steps. Choose one to change it.")
}

test "any step can be changed, removed or have others put before it" {
  tab = open_tab("/")
  start_writing(tab)
  tab.type("Melody", "gb3 H3 - b3")
  expect steps(tab) == "F♯3 H3 - B3" and tab.texts(css(".step.wrong")) == ["H3"]
  for label in ["Step 2, H3", "A3"] { tab.click(label) }
  expect steps(tab) == "F♯3 A3 - B3" and tab.is_checked("Step 2, A3")
  for label in ["Step 1, F♯3", "Insert before", "D3", "E3"] { tab.click(label) }
  expect steps(tab) == "D3 E3 F♯3 A3 - B3" and tab.is_checked("Step 3, F♯3")
  for label in ["Step 5, -", "Remove", "Add at the end", "C4", "D4", "Remove last"] {
    tab.click(label)
  }

  expect tab.value("Melody") == "D3 E3 gb3 A3 b3 C4"
}

test "typing lets go of the chosen step" {
  tab = open_tab("/")
  start_writing(tab)
  tab.type("Melody", haircut)
  tab.click("Step 16, -")
  tab.type("Melody", "G3")
  tab.click("A3")
  expect steps(tab) == "G3 A3" and tab.is_checked("Add at the end")
}

test "a tune can be written and mended by the keyboard alone" {
  tab = open_tab("/")
  tab.press_in("Tune", "enter")
  for key in ["end", "enter", "h", "i", "tab", "enter", "tab", "tab", "tab"] { tab.press(key) }
  for key in ["g", "3", "space", "a", "3", "space", "a", "3", "tab", "tab", "left"] {
    tab.press(key)
  }

  expect tab.is_focused("Step 3, A3") and tab.is_checked("Step 3, A3")
  for key in ["tab", "tab", "tab", "tab", "space"] { tab.press(key) }
  expect steps(tab) == "G3 A3 D3" and tab.texts(css(".fields [aria-pressed=true]")) == ["Slow"]
  for _ in 0..23 { tab.press("tab") }
  expect tab.is_focused("Save")
  tab.press("enter")
  expect open_title(tab) == "10. hi"
}
