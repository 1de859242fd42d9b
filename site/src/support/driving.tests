// Working the page as a player would, and reading what it shows.
import test_tabs { BrowserTab, css, open_tab }
import ./samples { haircut, haircut_pipes }

pub fn spell(tab: BrowserTab, word: Str) {
  for letter in word.lower_ascii().chars { tab.press("{letter}") }
}

pub fn weld(tab: BrowserTab, pipes: [Str]) {
  for word in pipes {
    spell(tab, word)
    tab.press("enter")
  }
}

pub fn laid_out(tab: BrowserTab) -> Text { tab.texts(css(".laid-out .piece")).join("") }

pub fn reading(tab: BrowserTab) -> Text { tab.texts(css(".reading")).join("") }

pub fn cards(tab: BrowserTab) -> List<Text> { tab.texts(css(".stand .note")) }

pub fn pipes(tab: BrowserTab) -> List<Text> { tab.texts(css(".stand .word")) }

pub fn chosen_note(tab: BrowserTab) -> Text {
  tab.texts(css(".note[aria-pressed=true] b")).join("")
}

// The link that's on the clipboard, without its site.
pub fn copied_address(tab: BrowserTab) -> Text { "/?{(tab.copied() else "").cut('?').1 else ""}" }

pub fn pile(letter: Str) -> Text { css(".pile[data-letter={letter}]") }

pub fn open_tune(tab: BrowserTab, title: Str) {
  tab.click("Tune")
  tab.click(css("[role=option]", showing: title))
}

pub fn start_writing(tab: BrowserTab) { open_tune(tab, "Write a tune") }

pub fn write_tune(tab: BrowserTab, title: Str, typed: Str) {
  start_writing(tab)
  tab.type("Title", title)
  tab.type("Melody", typed)
  tab.click("Save")
}

pub fn open_editor(tab: BrowserTab) { tab.click("Edit or delete this tune") }

pub fn edit_melody(tab: BrowserTab, typed: Str) {
  open_editor(tab)
  tab.type("Melody", typed)
  tab.click("Save")
}

pub fn delete_tune(tab: BrowserTab) {
  open_editor(tab)
  for button in ["Delete", "Delete it"] { tab.click(button) }
}

// The tunes in the menu after the nine.
pub fn own_titles(tab: BrowserTab) -> List<Text> {
  tab.click("Tune")
  titles = tab.texts(css(".tune .title"))
  tab.press("escape")
  titles[9..]
}

pub fn open_title(tab: BrowserTab) -> Text { tab.texts(css(".current")).join("") }

pub fn piles(tab: BrowserTab) -> List<Text> { tab.texts(css(".pile")) }

// What the page is asking, or "" if nothing.
pub fn question(tab: BrowserTab) -> Text { tab.texts(css("dialog.confirm h2")).join("") }

// Asks for the whole of a hint and welds it, if the mechanic has one to give.
pub fn weld_a_hint(tab: BrowserTab) {
  while tab.is_enabled(css(".advice button")) { tab.click(css(".advice button")) }
  weld(tab, tab.texts(css(".clue")).map(word => word[..]))
}

pub fn best_stars(tab: BrowserTab) -> Int {
  tab.click("Tune")
  stars = tab.count(css("[aria-selected=true] .earned"))
  tab.press("escape")
  stars
}

// Haircut is open at heap no. 2, which has one pipe, and heap no. 1 is dead on.
pub fn well_into_haircut() -> BrowserTab {
  tab = open_tab("/")
  write_tune(tab, "Haircut", haircut)
  weld(tab, haircut_pipes.map(word => word[..]))
  tab.click("New heap")
  weld(tab, ["far"])
  tab
}
