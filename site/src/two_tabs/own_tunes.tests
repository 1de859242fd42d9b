// Two tabs that add, edit and delete own tunes.
import test_tabs { BrowserTab, css, open_tab }
import ../folder { Folder }
import ../links
import ../organ { Organ }
import ../puzzle { Puzzle }
import ../speaker { Speaker }
import ../support/driving {
  best_stars, delete_tune, edit_melody, open_editor, open_title, open_tune, own_titles, pipes,
  question, weld, weld_a_hint, well_into_haircut, write_tune,
}
import ../support/listening { Listener }
import ../support/planting { open_with, store_folder, stored_folder, stored_garage }
import ../support/samples { buns, composed, haircut, solved }

with test_tabs, Speaker = Listener {}

test "two tabs have each other's tunes, and one that's deleted stays so" {
  (first, second) = (open_tab("/"), open_tab("/"))
  write_tune(first, "Haircut", haircut)
  write_tune(second, "Scale", "G3 A3 B3 C4")
  for tab in [first, second] { expect own_titles(tab) == ["10. Haircut", "11. Scale"] }
  open_tune(first, "Scale")
  weld(first, ["so"])
  expect pipes(second)[0] == "SO"
  delete_tune(second)
  expect open_title(first) == "1. Hot Cross Buns" and first.is_disabled("Undo")
  weld(first, ["octave"])
  first.reload()
  expect own_titles(first) == ["10. Haircut"] and pipes(first)[0] == "OCTAVE"
}

test "a tab follows another's edit, and can't undo its way back" {
  (first, second) = (well_into_haircut(), open_tab("/"))
  edit_melody(second, "G3 F#3 E3 D3")
  expect first.count(css(".bird")) == 4 and pipes(first)[0] == "FAR" and first.is_disabled("Undo")
  first.press("left")
  edit_melody(second, "G3 A3 B3")
  second.click("Start again")
  expect first.is_visible("Heap no. 1") and pipes(first) == ["No pipe", "No pipe", "No pipe"]
}

test "a save, an edit or a deletion outlasts another tab's save at the same instant" {
  tab = open_tab("/")
  write_tune(tab, "Haircut", haircut)
  var other_tabs = stored_folder(tab)
  _ = other_tabs.add("theirs", composed("G3 A3 B3 C4", title: "Scale"))
  titles: List<Text> = match each(0..3) {
    0 => {
      write_tune(tab, "New", haircut)
      ["10. Haircut", "11. Scale", "12. New"]
    }
    1 => {
      open_editor(tab)
      tab.type("Title", "Two Bits")
      tab.click("Save")
      ["10. Two Bits", "11. Scale"]
    }
    else => {
      delete_tune(tab)
      ["10. Scale"]
    }
  }

  was_open = open_title(tab).cut(' ').1 else ""
  store_folder(tab, other_tabs)
  expect open_title(tab).ends_with(was_open)
  tab.reload()
  expect own_titles(tab) == titles
}

test "a tune that's taken from a link outlasts another tab's save at the same instant" {
  tab = open_tab("/?truck=own-medium-050709-5374657073.1.bare.bare.bare")
  tab.click("Try the same heap")
  var other_tabs = Folder {}
  _ = other_tabs.add("theirs", composed("G3 A3 B3 C4", title: "Scale"))
  store_folder(tab, other_tabs)
  expect open_title(tab) == "11. Steps"
  tab.reload()
  expect own_titles(tab) == ["10. Scale", "11. Steps"]
}

test "a tab that's still running the version before can't drop a tune" {
  tab = well_into_haircut()
  tab.store(:unsent, "garage", `{"tune": "buns", "jobs": [["buns", {"pipes": ["COW"]}]]}`)
  tab.reload()
  expect pipes(tab)[0] == "COW"
  open_tune(tab, "Haircut")
  expect pipes(tab)[0] == "FAR" and best_stars(tab) == 3
}

// The first two have the same set of notes.
table Melody | typed: Str {
  scale      | "G3 A3 B3"
  backward   | "B3 - A3 G3"
  low        | "D3 E3 F3"
}

type Errand = write(Melody) | rewrite(Melody) | accept(Melody) | delete | open(u8) | work | new_heap

fn open_place(tab: BrowserTab) -> Int {
  open_title(tab).cut('.').0.to_int() else panic("it has no number")
}

// Hot Cross Buns and an own tune both have stars, and the own tune is open.
fn open_with_work() -> BrowserTab {
  own = Puzzle(:own(composed(Melody.scale.typed, title: "Same")), 1)
  open_with([buns(["OCTAVE", "TWICE", "MODEL"]), solved(own)])
}

fn carry_out(tab: BrowserTab, errand: Errand, tune_count: Int) {
  is_own = open_place(tab) > 9
  match errand {
    :write(melody) => write_tune(tab, "Same", melody.typed)
    :rewrite(melody) if is_own => {
      edit_melody(tab, melody.typed)
      if question(tab) != "" { tab.click("Start again") }
    }
    :accept(melody) => {
      tab.visit(
        "/?truck={links.write(Organ(Puzzle(:own(composed(melody.typed, title: "Same")), 2)))}"
      )
      tab.click("Try the same heap")
    }
    :delete if is_own => delete_tune(tab)
    :open(at) => open_tune(tab, "{9 + at % (tune_count + 1)}. ")
    :work => weld_a_hint(tab)
    :new_heap => tab.click("New heap")
    else => {}
  }
}

test "whatever is done to one tune, in either of two tabs, the others stay as they were" (
  errands: [(Bool, Errand); 4],
) {
  set_time_limit(120s)
  (first, second) = (open_with_work(), open_tab("/"))
  for (is_first, errand) in errands {
    tab = if is_first { first } else { second }
    (folder, garage, place_before) = (stored_folder(tab), stored_garage(tab), open_place(tab))
    carry_out(tab, errand, folder.tunes.size)

    place = if errand == :delete { place_before } else { open_place(tab) }
    for at, id in folder.tunes.keys() {
      if 10 + at != place { expect stored_folder(tab).tunes.get(id) == folder.tunes[id] }
    }

    if place > 9 { expect stored_garage(tab).jobs == garage.jobs }
  }
}
