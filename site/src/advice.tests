import test_tabs { BrowserTab, css, open_tab }
import ./speaker { Speaker }
import ./support/driving { open_tune, reading, weld }
import ./support/listening { Listener }

with test_tabs, Speaker = Listener {}

fn speech(tab: BrowserTab) -> Text { tab.texts(css(".speech")).join("") }

test "the mechanic follows the job's progress" {
  tab = open_tab("/")
  expect speech(tab).starts_with("Spell me a word for each note.")
  weld(tab, ["sun"])
  expect speech(tab).starts_with("2 pipes to go.")
  weld(tab, ["cow", "middle"])
  expect speech(tab).starts_with("It'll play, but it's sour on G3 and A3.")
  tab.click("Cut up COW on A3")
  weld(tab, ["twice"])
  expect speech(tab).starts_with("It'll play, but it's sour on G3.")
  weld(tab, ["octave"])
  expect speech(tab) == "Every pipe is dead on. Start the truck!" and tab.is_disabled("Hint")
}

test "a hint gives one more letter each time, and goes once a pipe is welded" {
  tab = open_tab("/")
  tab.click("Hint")
  expect speech(tab) == "For G3, try O_____"
  for _ in 0..5 { tab.click("More") }
  expect speech(tab) == "For G3, try OCTAVE" and tab.is_disabled("More")
  weld(tab, ["octave"])
  expect tab.count(css(".clue")) == 0

  tab.press("left")
  tab.click("Hint")
  expect speech(tab) == "For A3, try T____" and reading(tab).starts_with("A3")
}

test "a hint names a pipe that's in its way, and stays when that's cut up" {
  tab = open_tab("/")
  weld(tab, ["cow"])
  tab.click("Hint")
  expect speech(tab) == "For A3, try T____ but cut up COW first."
  tab.click("Cut up COW on G3")
  expect speech(tab) == "For A3, try T____" and reading(tab).starts_with("A3")
}

test "a hint doesn't follow the player to another heap or tune" {
  tab = open_tab("/")
  open_tune(tab, "Ode to Joy")
  tab.press("left")
  tab.click("Hint")
  expect tab.count(css(".clue")) == 1
  if each(true, false) { tab.click("New heap") } else { open_tune(tab, "Hot Cross Buns") }
  expect tab.count(css(".clue")) == 0
}
