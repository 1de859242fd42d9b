// Saves that are damaged, don't fit or are from an earlier version.
import test_tabs { css, open_blank_tab, open_tab }
import ./speaker { Speaker }
import ./support/driving { best_stars, open_tune, pipes, weld, write_tune }
import ./support/listening { Listener }
import ./support/pinned { old_trucks }
import ./support/samples { haircut }

with test_tabs, Speaker = Listener {}

test "a saved game that was edited can't put a piece in two pipes" {
  tab = open_tab("/")
  tab.store(
    each(:local, :unsent),
    "garage",
    `{"jobs": [["buns", {"pipes": ["COW", "TWICE", "XYZZY", "SO"]}]]}`,
  )
  tab.reload()
  expect pipes(tab) == ["COW", "No pipe", "No pipe"]
}

test "the game goes on if its save is damaged, or there's no room for one" {
  tab = open_tab("/")
  tab.store(each(:local, :unsent), "garage", `{"tune": "polka"`)
  tab.reload()
  tab.set_storage_full(true)
  weld(tab, ["octave", "twice"])
  expect pipes(tab) == ["OCTAVE", "TWICE", "No pipe"]
}

test "with no room for a save, a tune's pipes still last until the tab is closed" {
  tab = open_tab("/")
  tab.set_storage_full(true)
  weld(tab, ["octave"])
  open_tune(tab, "Little Lamb")
  open_tune(tab, "Hot Cross Buns")
  expect pipes(tab) == ["OCTAVE", "No pipe", "No pipe"]
}

test "with no room for a save, a new tune still lasts until the tab is closed" {
  tab = open_tab("/")
  tab.set_storage_full(true)
  write_tune(tab, "Haircut", haircut)
  weld(tab, ["turtle"])
  for title in ["Hot Cross Buns", "Haircut"] { open_tune(tab, title) }
  expect pipes(tab)[0] == "TURTLE"
}

test "an old save of any tune still opens with its pipes and its stars" {
  (name, title, words) = each(old_trucks)
  job = `{"heap": 999999, "best": 3, "pipes": ["` + words.replace(".", `", "`) + `"]}`
  tab = open_blank_tab()
  tab.store(:local, "garage", "\{\"tune\": \"{name}\", \"jobs\": [[\"{name}\", {job}]]}")
  tab.visit("/")
  expect tab.has_text(css(".current"), title) and tab.is_visible("Heap no. 999999")
  expect pipes(tab).join(".") == words
  tab.click("Tune")
  expect tab.name_of(css("[aria-selected=true] .rating")) == "3 of 3 stars"
}

test "the first new save carries over the whole of an old one" {
  tab = open_blank_tab()
  tab.store(:local, "garage", `{"jobs": [["lamb", {"pipes": ["", "", "", "BROAD"]}]]}`)
  tab.visit("/")
  weld(tab, ["octave"])
  tab.store(:local, "garage", `{}`)
  tab.reload()
  expect pipes(tab) == ["OCTAVE", "No pipe", "No pipe"]
  open_tune(tab, "Little Lamb")
  expect pipes(tab) == ["No pipe", "No pipe", "No pipe", "BROAD"]
}

// Players' browsers hold this, so it has to go on opening.
test "a save of an own tune opens with its pipes and its stars" {
  tab = open_tab("/")
  tab.store(
    :unsent,
    "tunes",
    """
      \{"tunes": \{"a": \{
        "composition": \{"title": "Hi", "speed": "fast", "steps": [
          \{"note": "g3"}, "hold", "rest", \{"note": "f_sharp3"}, \{"note": "e3"}, \{"note": "d3"}
        ]},
        "job": \{"heap": 1, "pipes": ["TURTLE", "", "", "POUND"], "best": 2}
      }}}
      """,
  )
  open_tune(tab, "10. Hi")
  expect pipes(tab) == ["TURTLE", "No pipe", "No pipe", "POUND"] and best_stars(tab) == 2
}
