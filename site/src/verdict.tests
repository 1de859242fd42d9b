import test_tabs { BrowserTab, css, open_tab, role, wait }
import ./puzzle { Puzzle }
import ./speaker { Speaker }
import ./support/driving { cards, open_tune, pile, pipes, reading, spell, weld, write_tune }
import ./support/listening { Listener, pitch_at }
import ./support/samples { haircut }

with test_tabs, Speaker = Listener {}

fn start_truck(words: [Str]) -> BrowserTab {
  tab = open_tab("/")
  tab.set_frame_rate(4)
  weld(tab, words)
  tab.click("Start the truck")
  tab
}

fn perform(words: [Str]) -> BrowserTab {
  tab = start_truck(words)
  wait(9s)
  tab
}

test "the verdict measures each pipe, and names the sour ones" {
  set_time_limit(120s)
  tab = perform(["octave", "suits", "model"])
  expect tab.name_of(css(".verdict .rating")) == "1 of 3 stars"
  expect tab.has_text(css(".outcome"), "It was sour on A3.")
  expect tab.texts(css(".tuners li"))
    == ["G3 OCTAVE dead on", "A3 SUITS 520 cents flat", "B3 MODEL 49 cents sharp"]
  needles = tab.bounding_boxes(css(".needle"))
  expect needles[1].x < needles[0].x < needles[2].x

  tab.click("Back to the yard")
  tab.click("Cut up SUITS on A3")
  weld(tab, ["twice"])
  expect pipes(tab) == ["OCTAVE", "TWICE", "MODEL"]
}

test "an organ that's in tune leads on to the next tune" {
  tab = perform(["octave", "twice", "model"])
  expect tab.name_of(css(".verdict .rating")) == "2 of 3 stars"
  tab.click("Next: Mary Had a Little Lamb")
  expect tab.count(role(:dialog)) == 0 and pipes(tab).size == 4
  spell(tab, "jury")
  expect reading(tab) == "90 cm is dead on for G3."
}

test "an organ that's dead on gets all three stars" {
  tab = perform(["octave", "twice", "middle"])
  expect tab.name_of(css(".verdict .rating")) == "3 of 3 stars"
  expect tab.texts(css(".outcome h2, .outcome p"))
    == ["Fit for a cathedral", "Every pipe was right to the centimeter."]
}

test "an organ with a pipe missing gets no verdict" {
  tab = perform(["octave", "twice"])
  expect tab.is_visible("Start the truck") and tab.count(role(:dialog)) == 0
}

test "a word that's being typed as the truck finishes is welded" {
  tab = start_truck(["octave", "twice", "model"])
  wait(8s)
  spell(tab, "su")
  wait(1s)
  weld(tab, ["n"])
  expect pipes(tab) == ["OCTAVE", "TWICE", "SUN"]
}

test "the verdict never breaks in on work at the bench, and the next performance has one" {
  set_time_limit(120s)
  tab = open_tab("/")
  tab.set_frame_rate(4)
  weld(tab, ["octave", "twice", "model"])
  spell(tab, "su")
  tab.click("Start the truck")
  wait(8s)
  if each(true, false) {
    tab.press(each("n", "z", "backspace", "escape"))
  } else {
    tab.click(each(pile("N"), "Put back piece 1, S", "Clear the bench"))
  }

  wait(1s)
  expect tab.count(role(:dialog)) == 0
  tab.click("Start the truck")
  wait(9s)
  expect tab.count(role(:dialog)) == 1
}

test "a menu that the verdict covered isn't left open" {
  tab = start_truck(["octave", "twice", "model"])
  tab.click("Tune")
  expect tab.count(role(:option)) == 10
  wait(9s)
  tab.press("escape")
  expect tab.count(role(:dialog)) == 0 and tab.count(role(:option)) == 0
}

test "the recording has the pitches of the pipes that were welded" {
  tab = perform(["octave", "suits", "model"])
  tab.click("Save the recording")
  file = tab.downloads()[0]
  expect file.name == "Hot Cross Buns on exhaust pipes.wav"
  samples = file.body[44..].chunks(2).map(pair => F32(i16.wrap(pair.le16(0) else 0)) / 32_767.0)
  lengths = [800, 1280, 1760].map(ms => (17_640.0 / pitch_at(samples, ms)).to_fixed(1))
  expect lengths == ["69.0", "108.0", "90.0"]
}

test "birds that take over from the truck get no verdict, and the truck's next performance does" {
  set_time_limit(120s)
  tab = start_truck(["octave", "twice", "middle"])
  wait(2s)
  tab.click("Hear the tune")
  wait(8800ms)
  expect tab.is_visible("Hush the birds")
  wait(1s)
  expect tab.is_visible("Hear the tune") and tab.count(role(:dialog)) == 0
  tab.click("Start the truck")
  wait(9s)
  expect tab.is_visible("Fit for a cathedral")
}

test "anagrams get the same readings and the very same recording, and another word doesn't" {
  set_time_limit(120s)
  tab = open_tab("/")
  tab.set_frame_rate(1)
  weld(tab, ["twice", "middle"])
  for (word, card, dial) in [
    ("CAT", "36 54 cm too short", "1586 cents sharp"),
    ("ACT", "36 54 cm too short", "1586 cents sharp"),
    ("COT", "50 40 cm too short", "1018 cents sharp"),
  ] {
    weld(tab, [word])
    expect cards(tab)[0] == "G3 90 ±2 cm {word} {card}"
    tab.click("Start the truck")
    wait(9s)
    expect tab.texts(css(".tuners li"))[0] == "G3 {word} {dial}"
    for button in ["Save the recording", "Back to the yard", "Cut up {word} on G3"] {
      tab.click(button)
    }
  }

  files = tab.downloads().map(file => file.body)
  expect files.size == 3 and files[0] == files[1] and files[0] != files[2]
}

test "the Mountain King doesn't lead on to an own tune" {
  tab = open_tab("/")
  tab.set_frame_rate(4)
  write_tune(tab, "Haircut", haircut)
  open_tune(tab, "Mountain King")
  for word in Puzzle(:classic(:king), 1).answer { weld(tab, [word]) }
  tab.click("Start the truck")
  wait(10s)
  expect tab.texts(css(".verdict footer button")) == ["Back to the yard"]
}
