import test_tabs { css, open_blank_tab, open_tab, role }
import ./speaker { Speaker }
import ./support/driving { cards, laid_out, open_tune, pipes, reading, spell, weld }
import ./support/listening { Listener }
import ./support/pinned { old_trucks }

with test_tabs, Speaker = Listener {}

test "each tune keeps its own pipes, and a reload comes back to the same one" {
  tab = open_tab("/")
  weld(tab, ["octave"])
  open_tune(tab, "Little Lamb")
  expect pipes(tab) == ["No pipe", "No pipe", "No pipe", "No pipe"] and tab.is_disabled("Undo")
  weld(tab, ["broad"])
  tab.reload()
  expect pipes(tab) == ["No pipe", "No pipe", "No pipe", "BROAD"]
  open_tune(tab, "Hot Cross Buns")
  expect pipes(tab) == ["OCTAVE", "No pipe", "No pipe"] and reading(tab).starts_with("A3")
}

test "going from the last stand of a large organ to a small one is safe" {
  tab = open_tab("/")
  open_tune(tab, "Mountain King")
  tab.press("left")
  expect cards(tab).last() == "A4 40 cm No pipe" and reading(tab).starts_with("A4")
  open_tune(tab, "Hot Cross Buns")
  expect cards(tab).size == 3 and reading(tab).starts_with("G3")
}

test "a new heap starts the tune again but keeps its stars, and can be undone" {
  tab = open_tab("/")
  weld(tab, ["octave", "twice", "model"])
  tab.click("New heap")
  expect tab.is_visible("Heap no. 2") and tab.is_visible("21 loose")
  tab.click("Tune")
  expect tab.name_of(css("[aria-selected=true] .rating")) == "2 of 3 stars"
  expect tab.count(css("[role=option] .earned")) == 2
  tab.press("escape")

  tab.click("Undo")
  tab.reload()
  expect tab.is_visible("Heap no. 1") and pipes(tab) == ["OCTAVE", "TWICE", "MODEL"]
}

test "the heaps that have pipes can be gone back to after a reload, and a new heap has none" {
  tab = open_tab("/")
  weld(tab, ["octave"])
  expect not tab.is_visible("Other heaps")
  tab.click("New heap")
  weld(tab, ["spur"])
  for _ in 0..2 { tab.click("New heap") }
  tab.reload()
  tab.click("Other heaps")
  expect tab.texts(role(:menuitem)) == ["Back to heap no. 1", "Back to heap no. 2"]
  tab.click("Back to heap no. 1")
  weld(tab, ["twice"])
  expect pipes(tab) == ["OCTAVE", "TWICE", "No pipe"]

  tab.click("New heap")
  expect tab.is_visible("Heap no. 3") and pipes(tab) == ["No pipe", "No pipe", "No pipe"]
  tab.press_in("Other heaps", "enter")
  for key in ["down", "enter"] { tab.press(key) }
  expect pipes(tab) == ["SPUR", "No pipe", "No pipe"]
  tab.click("Other heaps")
  expect tab.texts(role(:menuitem)) == ["Back to heap no. 1"]
}

test "keys that are pressed in the menu of tunes don't reach the bench" {
  tab = open_tab("/")
  spell(tab, "co")
  tab.click("Tune")
  tab.press("t")
  tab.press("escape")
  expect laid_out(tab) == "CO"
}

test "a saved game that was edited can't put a piece in two pipes" {
  tab = open_tab("/")
  tab.store(
    each(:local, :unsent),
    "garage",
    `{"jobs": [["buns", {"pipes": ["COW", "TWICE", "XYZZY", "SO"]}]]}`,
  )
  tab.reload()
  expect pipes(tab) == ["COW", "No pipe", "No pipe"]
}

test "the game goes on if its save is damaged, or there's no room for one" {
  tab = open_tab("/")
  tab.store(each(:local, :unsent), "garage", `{"tune": "polka"`)
  tab.reload()
  tab.set_storage_full(true)
  weld(tab, ["octave", "twice"])
  expect pipes(tab) == ["OCTAVE", "TWICE", "No pipe"]
}

test "with no room for a save, a tune's pipes still last until the tab is closed" {
  tab = open_tab("/")
  tab.set_storage_full(true)
  weld(tab, ["octave"])
  open_tune(tab, "Little Lamb")
  open_tune(tab, "Hot Cross Buns")
  expect pipes(tab) == ["OCTAVE", "No pipe", "No pipe"]
}

test "a garage reads back from the JSON that it's saved as" (garage: Garage) {
  expect json.try_decode<Garage>(json.encode(garage)) == garage
}

test "an old save of any tune still opens with its pipes and its stars" {
  (name, title, words) = each(old_trucks)
  job = `{"heap": 999999, "best": 3, "pipes": ["` + words.replace(".", `", "`) + `"]}`
  tab = open_blank_tab()
  tab.store(:local, "garage", "\{\"tune\": \"{name}\", \"jobs\": [[\"{name}\", {job}]]}")
  tab.visit("/")
  expect tab.has_text(css(".current"), title) and tab.is_visible("Heap no. 999999")
  expect pipes(tab).join(".") == words
  tab.click("Tune")
  expect tab.name_of(css("[aria-selected=true] .rating")) == "3 of 3 stars"
}

test "the first new save carries over the whole of an old one" {
  tab = open_blank_tab()
  tab.store(:local, "garage", `{"jobs": [["lamb", {"pipes": ["", "", "", "BROAD"]}]]}`)
  tab.visit("/")
  weld(tab, ["octave"])
  tab.store(:local, "garage", `{}`)
  tab.reload()
  expect pipes(tab) == ["OCTAVE", "No pipe", "No pipe"]
  open_tune(tab, "Little Lamb")
  expect pipes(tab) == ["No pipe", "No pipe", "No pipe", "BROAD"]
}

test "a new heap after the last goes round to the first that has no pipes" {
  tab = open_tab("/")
  weld(tab, ["octave"])
  tab.visit("/?truck=buns.999999.bare.bare.bare")
  for button in ["Try the same heap", "New heap"] { tab.click(button) }
  expect tab.is_visible("Heap no. 2") and pipes(tab) == ["No pipe", "No pipe", "No pipe"]
  tab.click("Other heaps")
  expect tab.texts(role(:menuitem)) == ["Back to heap no. 1"]
  tab.click("Back to heap no. 1")
  expect pipes(tab) == ["OCTAVE", "No pipe", "No pipe"]
}
