// The first heap has the pieces of OCTAVE, TWICE and MIDDLE, and A, N, O, O, S, S, U and U.
import test_tabs { css, open_tab }
import ./support/driving {
  cards, laid_out, open_editor, open_tune, pile, pipes, reading, spell, weld, write_tune,
}
import ./support/samples { haircut }

with test_tabs

test "the first screen lists the notes and the heap" {
  tab = open_tab("/")
  expect cards(tab) == ["G3 90 ±2 cm No pipe", "A3 80 ±2 cm No pipe", "B3 71 ±2 cm No pipe"]
  expect reading(tab) == "G3 needs a word that's 88–92 cm long."
  expect tab.is_visible("25 loose")
  expect tab.texts(css(".pile .piece")).join("") == "ACDEILMNOSTUVW"
  expect tab.texts(css(".pile .tag"))[..6] == ["5 ×2", "7 ×2", "8 ×2", "9 ×3", "13 ×2", "16"]
}

test "a later tune's cards allow only 2%" {
  tab = open_tab("/")
  open_tune(tab, "Amazing Grace")
  expect tab.texts(css(".stand .wanted"))
    == ["D3 120 ±2 cm", "E3 107 ±2 cm", "G3 90 ±1 cm", "A3 80 ±1 cm", "B3 71 ±1 cm", "D4 60 ±1 cm"]
}

test "typed and clicked pieces move to the bench, which measures them" {
  tab = open_tab("/")
  spell(tab, "ca")
  tab.click(pile("T"))
  expect laid_out(tab) == "CAT" and tab.is_visible("That's a word")
  expect reading(tab) == "36 cm is 54 cm too short for G3."
  expect tab.is_visible("22 loose") and tab.name_of(pile("T")) == "T, 24 cm, 1 loose"

  tab.click("Put back piece 2, A")
  expect laid_out(tab) == "CT" and tab.is_visible("Not a word yet")
  tab.press("backspace")
  expect laid_out(tab) == "C"
  tab.press("escape")
  tab.press("backspace")
  expect laid_out(tab) == "" and tab.is_visible("25 loose")
}

test "Enter after a click welds, and doesn't take another piece" {
  tab = open_tab("/")
  for letter in ["C", "A", "T"] { tab.click(pile(letter)) }
  tab.press("enter")
  expect pipes(tab) == ["CAT", "No pipe", "No pipe"] and laid_out(tab) == ""
}

test "Enter presses a button that was reached by the keyboard" {
  tab = open_tab("/")
  spell(tab, "cat")
  tab.press_in(pile("S"), "enter")
  expect laid_out(tab) == "CATS" and tab.is_focused(pile("S"))
}

test "the pieces that would bring the bench into tune are lit" {
  tab = open_tab("/")
  spell(tab, "octav")  // That's 81 cm, so 7 to 11 more will do.
  expect tab.texts(css(".fits .piece")).join("") == "CDE"
}

test "the cards say how each pipe came out" {
  tab = open_tab("/")
  weld(tab, ["octave", "suits", "model"])
  expect cards(tab) == [
    "G3 90 ±2 cm OCTAVE 90 dead on",
    "A3 80 ±2 cm SUITS 108 28 cm too long",
    "B3 71 ±2 cm MODEL 69 in tune",
  ]
}

test "a word that fits another note goes there, unless the player insists" {
  tab = open_tab("/")
  spell(tab, "middle")
  expect reading(tab) == "71 cm is dead on for B3."
  tab.click("Weld onto B3")
  spell(tab, "twice")
  tab.click("G3 anyway")
  expect pipes(tab) == ["TWICE", "No pipe", "MIDDLE"]
}

test "the page says why a piece or a word is refused" {
  tab = open_tab("/")
  tab.press("enter")
  expect reading(tab) == "Lay out a word first."
  spell(tab, "z")
  expect reading(tab) == "There's no Z in this heap."
  spell(tab, "ww")
  expect reading(tab) == "Every W is on the bench already."
  weld(tab, ["oc"])
  expect reading(tab) == "WOC isn't in the word list." and tab.is_disabled("Weld onto G3")
  tab.click("Clear the bench")
  weld(tab, ["cow"])
  spell(tab, "w")
  expect reading(tab) == "There's no loose W. Cut up COW to free one."
  spell(tab, "aaddeeeiis")
  expect reading(tab) == "The bench holds only 9 pieces." and laid_out(tab) == "AADDEEEII"
}

test "a pipe can be cut up or replaced, and both can be undone" {
  tab = open_tab("/")
  expect tab.is_disabled("Undo")
  weld(tab, ["cow"])
  tab.press("left")
  weld(tab, ["sun"])
  expect pipes(tab) == ["SUN", "No pipe", "No pipe"] and tab.is_visible("22 loose")
  tab.click("Cut up SUN on G3")
  expect tab.is_visible("25 loose")

  tab.click("Undo")
  expect pipes(tab)[0] == "SUN"
  tab.press("ctrl+z")
  expect pipes(tab)[0] == "COW" and laid_out(tab) == "SUN"
}

test "a note is chosen by its card or by the arrows, which wrap around" {
  tab = open_tab("/")
  tab.press("left")
  expect reading(tab) == "B3 needs a word that's 69–73 cm long."
  tab.press("right")
  expect reading(tab).starts_with("G3")
  tab.click(css(".note", showing: "A3"))
  weld(tab, ["cow"])
  expect pipes(tab) == ["No pipe", "COW", "No pipe"] and reading(tab).starts_with("B3")
}

test "capitals pick up pieces, and the browser's own shortcuts don't" {
  tab = open_tab("/")
  for key in ["shift+c", "ctrl+a", "alt+d", "7"] { tab.press(key) }
  expect laid_out(tab) == "C"
}

test "the ruler draws the pieces and the mark to one scale" {
  tab = open_tab("/")
  spell(tab, "twice")
  ruler = tab.bounding_box(css(".laid-out"))
  last = tab.bounding_box("Put back piece 5, E")
  mark = tab.bounding_box(css(".mark.chosen"))
  centimeter = ruler.width / 105.0
  measured = [last.x, last.x + last.width, mark.x, mark.x + mark.width].map(
    x => ((x - ruler.x) / centimeter).to_fixed(1)
  )
  expect measured == ["71.0", "80.0", "77.5", "82.5"]
}

test "no mix of clicks and keys breaks the page" {
  set_time_limit(120s)
  tab = open_tab("/")
  weld(tab, ["octave", "suits"])
  tab.run_random_steps(80)
}

test "no mix of clicks and keys breaks the editor, or an own tune's yard" {
  set_time_limit(240s)
  tab = open_tab("/")
  write_tune(tab, "Haircut", haircut)
  weld(tab, ["turtle"])
  open_editor(tab)
  tab.run_random_steps(80)
}

test "the browser's own speaker starts and stops a tune" {
  tab = open_tab("/")
  for button in ["Start the truck", "Hear the tune", "Hush the birds"] { tab.click(button) }
  expect tab.is_visible("Start the truck") and tab.is_visible("Hear the tune")
}
