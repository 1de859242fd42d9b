// Editing and deleting a tune, in one tab or two.
import test_tabs { BrowserTab, css, open_tab, role, wait }
import ./folder { Folder }
import ./links
import ./organ { Organ }
import ./puzzle { Puzzle }
import ./support/driving {
  delete_tune, edit_melody, open_editor, open_title, open_tune, own_titles, piles, pipes, question,
  weld, weld_a_hint, write_tune,
}
import ./support/listening { Listener }
import ./support/planting { open_with, store_folder, stored_folder, stored_garage }
import ./support/samples { buns, composed, haircut, haircut_pipes, odd_title, solved }

with test_tabs, Speaker = Listener {}

fn best_stars(tab: BrowserTab) -> Int {
  tab.click("Tune")
  stars = tab.count(css("[aria-selected=true] .earned"))
  tab.press("escape")
  stars
}

// Haircut is open at heap no. 2, which has one pipe, and heap no. 1 is dead on.
fn well_into_haircut() -> BrowserTab {
  tab = open_tab("/")
  write_tune(tab, "Haircut", haircut)
  weld(tab, haircut_pipes.map(word => word[..]))
  tab.click("New heap")
  weld(tab, ["far"])
  tab
}

test "only one's own tune can be edited" {
  tab = open_tab("/")
  expect not tab.is_visible("Edit or delete this tune")
  write_tune(tab, "Haircut", haircut)
  open_editor(tab)
  expect tab.value("Title") == "Haircut" and tab.value("Melody") == haircut.replace("#", "♯")
  expect tab.is_visible("Delete")
  tab.click("Cancel")
  open_tune(tab, "Write a tune")
  expect not tab.is_visible("Delete")
}

test "an edit with the same set of notes keeps the heaps, pipes and stars, and asks nothing" {
  tab = well_into_haircut()
  before = piles(tab)
  open_editor(tab)
  tab.type("Title", "Two Bits")
  tab.click("Fast")
  tab.type("Melody", "G3 F#3 E3 D3")
  tab.click("Save")
  expect question(tab) == "" and open_title(tab) == "10. Two Bits" and tab.count(css(".bird")) == 4
  expect tab.is_visible("Heap no. 2") and piles(tab) == before and pipes(tab)[0] == "FAR"
  expect best_stars(tab) == 3 and tab.is_disabled("Undo")
  for button in ["Other heaps", "Back to heap no. 1"] { tab.click(button) }
  expect pipes(tab) == haircut_pipes
  open_editor(tab)
  expect tab.texts(css(".fields [aria-pressed=true]")) == ["Fast"]
}

test "an edit with other notes asks first, and a no keeps the saved tune and the draft" {
  tab = well_into_haircut()
  saved = tab.stored(:unsent, "tunes")
  edit_melody(tab, "G3 A3 B3")
  expect question(tab) == "Start this tune again?"
  if each(true, false) { tab.click("Keep writing") } else { tab.press("escape") }
  expect tab.value("Melody") == "G3 A3 B3" and tab.stored(:unsent, "tunes") == saved
  tab.click("Cancel")
  expect pipes(tab) == ["FAR", "No pipe", "No pipe", "No pipe"] and tab.is_enabled("Undo")
}

test "a yes starts again at heap no. 1 with nothing, and then there's nothing to ask about" {
  tab = well_into_haircut()
  edit_melody(tab, "G3 A3 B3")
  tab.click("Start again")
  expect tab.is_visible("Heap no. 1") and pipes(tab) == ["No pipe", "No pipe", "No pipe"]
  expect not tab.is_visible(role(:button, "Other heaps"))
    and tab.is_disabled("Undo")
    and tab.is_focused(css("#yard"))
  expect best_stars(tab) == 0
  tab.click("New heap")
  edit_melody(tab, haircut)
  expect question(tab) == "" and tab.is_visible("Heap no. 1") and pipes(tab)[0] == "No pipe"
}

test "deleting always asks, and then opens Hot Cross Buns" {
  tab = open_tab("/")
  weld(tab, ["octave"])
  open_tune(tab, "Little Lamb")
  for title in ["One", "Two"] { write_tune(tab, title, haircut) }
  open_tune(tab, "10. One")
  tab.click("New heap")
  open_editor(tab)
  for button in ["Delete", "Keep it", "Cancel"] { tab.click(button) }
  expect own_titles(tab) == ["10. One", "11. Two"]
  delete_tune(tab)
  expect open_title(tab) == "1. Hot Cross Buns" and tab.is_disabled("Undo")
  tab.reload()
  expect pipes(tab) == ["OCTAVE", "No pipe", "No pipe"] and own_titles(tab) == ["10. Two"]
}

test "a copied link outlasts its tune, and brings it back" {
  set_time_limit(120s)
  tab = open_tab("/")
  tab.set_frame_rate(4)
  write_tune(tab, odd_title, haircut)
  before = piles(tab)
  weld(tab, haircut_pipes.map(word => word[..]))
  tab.click("Start the truck")
  wait(7s)
  for button in ["Copy a link for a friend", "Save the recording", "Back to the yard"] {
    tab.click(button)
  }

  expect tab.downloads()[0].body.size == 44 + 2 * 24 * (700 + 16 * 300 + 500)
  link = "/?{(tab.copied() else "").cut('?').1 else ""}"
  delete_tune(tab)

  tab.visit(link)
  expect tab.texts(css(".visit .title")) == [odd_title]
    and tab.texts(css(".tuners b")) == haircut_pipes
  tab.click("Start the truck")
  wait(500ms)
  for note in [
    "G3", "G3", "D3", "D3", "E3", "E3", "D3", "D3", "", "", "F♯3", "F♯3", "G3", "G3", "G3", "G3",
    "",
  ] {
    wait(300ms)
    expect tab.texts(css(".blowing .label")).join("") == note
  }

  tab.click("Go to my own truck")
  expect own_titles(tab) == []
  for _ in 0..2 {
    tab.visit(link)
    tab.click("Try the same heap")
    expect own_titles(tab) == ["10. {odd_title}"] and piles(tab) == before
  }
}

test "two tabs have each other's tunes, and one that's deleted stays so" {
  (first, second) = (open_tab("/"), open_tab("/"))
  write_tune(first, "Haircut", haircut)
  write_tune(second, "Scale", "G3 A3 B3 C4")
  for tab in [first, second] { expect own_titles(tab) == ["10. Haircut", "11. Scale"] }
  open_tune(first, "Scale")
  weld(first, ["so"])
  expect pipes(second)[0] == "SO"
  delete_tune(second)
  expect open_title(first) == "1. Hot Cross Buns" and first.is_disabled("Undo")
  weld(first, ["octave"])
  first.reload()
  expect own_titles(first) == ["10. Haircut"] and pipes(first)[0] == "OCTAVE"
}

test "a tab follows another's edit, and can't undo its way back" {
  (first, second) = (well_into_haircut(), open_tab("/"))
  edit_melody(second, "G3 F#3 E3 D3")
  expect first.count(css(".bird")) == 4 and pipes(first)[0] == "FAR" and first.is_disabled("Undo")
  first.press("left")
  edit_melody(second, "G3 A3 B3")
  second.click("Start again")
  expect first.is_visible("Heap no. 1") and pipes(first) == ["No pipe", "No pipe", "No pipe"]
}

test "an edit asks about a pipe that another tab has welded meanwhile" {
  first = open_tab("/")
  write_tune(first, "Haircut", haircut)
  open_editor(first)
  first.type("Melody", "G3 A3 B3")
  weld(open_tab("/"), ["turtle"])
  first.click("Save")
  expect question(first) == "Start this tune again?"
}

test "a draft outlasts another tab's deleting its tune, and Save adds it again" {
  (first, second) = (well_into_haircut(), open_tab("/"))
  open_editor(first)
  first.type("Title", "Two Bits")
  delete_tune(second)
  first.click("Save")
  expect own_titles(second) == ["10. Two Bits"] and pipes(first)[0] == "No pipe"
}

test "a save, an edit or a deletion outlasts another tab's save at the same instant" {
  tab = open_tab("/")
  write_tune(tab, "Haircut", haircut)
  var other_tabs = stored_folder(tab)
  other_tabs.save("theirs", composed("G3 A3 B3 C4", title: "Scale"))
  titles: List<Text> = match each(0..3) {
    0 => {
      write_tune(tab, "New", haircut)
      ["10. Haircut", "11. Scale", "12. New"]
    }
    1 => {
      open_editor(tab)
      tab.type("Title", "Two Bits")
      tab.click("Save")
      ["10. Two Bits", "11. Scale"]
    }
    else => {
      delete_tune(tab)
      ["10. Scale"]
    }
  }

  was_open = open_title(tab).cut(' ').1 else ""
  store_folder(tab, other_tabs)
  expect open_title(tab).ends_with(was_open)
  tab.reload()
  expect own_titles(tab) == titles
}

test "a tab that's still running the version before can't drop a tune" {
  tab = well_into_haircut()
  tab.store(:unsent, "garage", `{"tune": "buns", "jobs": [["buns", {"pipes": ["COW"]}]]}`)
  tab.reload()
  expect pipes(tab)[0] == "COW"
  open_tune(tab, "Haircut")
  expect pipes(tab)[0] == "FAR" and best_stars(tab) == 3
}

test "with no room for a save, a new tune still lasts until the tab is closed" {
  tab = open_tab("/")
  tab.set_storage_full(true)
  write_tune(tab, "Haircut", haircut)
  weld(tab, ["turtle"])
  for title in ["Hot Cross Buns", "Haircut"] { open_tune(tab, title) }
  expect pipes(tab)[0] == "TURTLE"
}

// The first two have the same set of notes.
table Melody | typed: Str {
  scale      | "G3 A3 B3"
  backward   | "B3 - A3 G3"
  low        | "D3 E3 F3"
}

type Deed = write(Melody) | rewrite(Melody) | accept(Melody) | delete | open(u8) | work | new_heap

fn open_place(tab: BrowserTab) -> Int {
  open_title(tab).cut('.').0.to_int() else panic("it has no number")
}

// Hot Cross Buns and an own tune both have stars, and the own tune is open.
fn open_with_work() -> BrowserTab {
  own = Puzzle(:own(composed(Melody.scale.typed, title: "Same")), 1)
  open_with([buns(["OCTAVE", "TWICE", "MODEL"]), solved(own)])
}

fn carry_out(tab: BrowserTab, deed: Deed, tune_count: Int) {
  is_own = open_place(tab) > 9
  match deed {
    :write(melody) => write_tune(tab, "Same", melody.typed)
    :rewrite(melody) if is_own => {
      edit_melody(tab, melody.typed)
      if question(tab) != "" { tab.click("Start again") }
    }
    :accept(melody) => {
      tab.visit(
        "/?truck={links.write(Organ(Puzzle(:own(composed(melody.typed, title: "Same")), 2)))}"
      )
      tab.click("Try the same heap")
    }
    :delete if is_own => delete_tune(tab)
    :open(at) => open_tune(tab, "{9 + at % (tune_count + 1)}. ")
    :work => weld_a_hint(tab)
    :new_heap => tab.click("New heap")
    else => {}
  }
}

test "whatever is done to one tune, in either of two tabs, the others stay as they were" (
  deeds: [(Bool, Deed); 4],
) {
  set_time_limit(120s)
  (first, second) = (open_with_work(), open_tab("/"))
  for (is_first, deed) in deeds {
    tab = if is_first { first } else { second }
    (folder, garage, place_before) = (stored_folder(tab), stored_garage(tab), open_place(tab))
    carry_out(tab, deed, folder.tunes.size)

    place = if deed == :delete { place_before } else { open_place(tab) }
    for at, id in folder.tunes.keys() {
      if 10 + at != place { expect stored_folder(tab).tunes.get(id) == folder.tunes[id] }
    }

    if place > 9 { expect stored_garage(tab).jobs == garage.jobs }
  }
}

// Players' browsers hold this, so it has to go on opening.
test "a save of an own tune opens with its pipes and its stars" {
  tab = open_tab("/")
  tab.store(
    :unsent,
    "tunes",
    """
      \{"tunes": \{"a": \{
        "composition": \{"title": "Hi", "speed": "fast", "steps": [
          \{"note": "g3"}, "hold", "rest", \{"note": "f_sharp3"}, \{"note": "e3"}, \{"note": "d3"}
        ]},
        "job": \{"heap": 1, "pipes": ["TURTLE", "", "", "POUND"], "best": 2}
      }}}
      """,
  )
  open_tune(tab, "10. Hi")
  expect pipes(tab) == ["TURTLE", "No pipe", "No pipe", "POUND"] and best_stars(tab) == 2
}

test "a tune that's taken from a link outlasts another tab's save at the same instant" {
  tab = open_tab("/?truck=own-medium-050709-5374657073.1.bare.bare.bare")
  tab.click("Try the same heap")
  var other_tabs = Folder {}
  other_tabs.save("theirs", composed("G3 A3 B3 C4", title: "Scale"))
  store_folder(tab, other_tabs)
  expect open_title(tab) == "11. Steps"
  tab.reload()
  expect own_titles(tab) == ["10. Scale", "11. Steps"]
}
