import test_tabs { css, open_tab, role, wait }
import ./support/driving { open_tune, spell, start_writing, weld }
import ./support/listening { Listener }
import ./support/samples { haircut }

with test_tabs, Speaker = Listener {}

test "the truck plays the pipes that it has, and the birds play the right notes" {
  tab = open_tab("/")
  weld(tab, ["cow", "model"])
  tab.click("Start the truck")
  expect Speaker.heard.last() == "truck 69 0 53"
  tab.click("Hear the tune")
  expect Speaker.heard[Speaker.heard.size - 2..] == ["stop", "birds 71 80 90"]
  expect tab.is_visible("Start the truck") and tab.is_visible("Hush the birds")
  wait(9s)
  expect tab.is_visible("Hear the tune")
}

test "the birds spell out the tune, and show how each note is tuned" {
  tab = open_tab("/")
  weld(tab, ["cow", "model"])
  expect tab.count(css(".bird")) == 17
  expect tab.count(css(".bird.tuning-sharp[data-note=G3]")) == 7
  expect tab.count(css(".bird.tuning-none[data-note=A3]")) == 7
  expect tab.count(css(".bird.tuning-close[data-note=B3]")) == 3
}

test "each note's pipe blows and its bird sings in time with the sound" {
  tab = open_tab("/")
  tab.click("Start the truck")
  expect tab.count(css(".blowing, .singing")) == 0
  wait(420ms)
  for note in ["B3", "A3", "G3"] {
    wait(480ms)
    expect tab.texts(css(".blowing .label")) == [note]
    expect tab.attribute(css(".singing"), "data-note") == note
  }

  wait(480ms)  // This is a rest.
  expect tab.count(css(".blowing, .singing")) == 0
}

test "stopping the truck, or changing a pipe, ends the performance at once" {
  tab = open_tab("/")
  weld(tab, ["cow"])
  tab.click("Start the truck")
  wait(1s)
  tab.click(each("Stop the truck", "Cut up COW on G3", "Undo"))
  expect Speaker.heard.has("stop") and tab.is_visible("Start the truck")
  wait(500ms)
  expect tab.count(css(".blowing, .singing, .smoke")) == 0
}

test "however a performance ends on the screen, the speaker is told to stop it" {
  (start, stop) = each(("Start the truck", "Stop the truck"), ("Hear the tune", "Hush the birds"))
  tab = open_tab("/")
  tab.set_frame_rate(4)
  tab.click(start)
  expect tab.is_visible(stop)
  match each(0..6) {
    0 => wait(9s)
    1 => tab.click(stop)
    2 => tab.click("New heap")
    3 => open_tune(tab, "Little Lamb")
    4 => weld(tab, ["so"])
    else => tab.store(each(:local, :unsent), "garage", `{"jobs": [["buns", {"pipes": ["COW"]}]]}`)
  }

  expect not tab.is_visible(stop) and Speaker.heard.get(1) == "stop"
}

test "the workshop makes its noises, except during a performance" {
  tab = open_tab("/")
  weld(tab, ["soz"])
  tab.press("left")
  tab.click("Hear the tune")
  spell(tab, "a")
  tab.click("Cut up SO on G3")
  expect Speaker.heard
    == ["clank 23", "clank 19", "thud", "weld 42", "toot 42", "birds 71 80 90", "stop", "cut"]
}

test "with the workshop's noises off, only the tune is heard, even after a reload" {
  tab = open_tab("/")
  tab.click("Workshop noises")
  tab.reload()
  weld(tab, ["cow"])
  tab.click("Start the truck")
  expect Speaker.heard == ["truck 0 0 53"]
}

test "each bird sits on its note's wire, in the order of the tune" {
  tab = open_tab("/")
  birds = tab.bounding_boxes(css(".bird"))
  wires = tab.bounding_boxes(css(".wire"))
  for beat, stand in [2, 1, 0, 2, 1, 0, 0] {
    feet = birds[beat].y + birds[beat].height
    expect wires[stand].y - 2.0 < feet < wires[stand].y + wires[stand].height + 2.0
    expect birds[beat].x < birds[beat + 1].x
  }
}

test "the birds whistle a draft in time when asked, even with too few notes" {
  tab = open_tab("/")
  start_writing(tab)
  tab.type("Melody", "A4 - . D3")
  tab.click("Slow")
  tab.click("Hear the tune")
  expect Speaker.heard == ["birds 40 120"]
  for singer in ["", "A4", "A4", "", "D3"] {
    wait(400ms)
    expect tab.count(css(".singing")) == tab.count(css(".singing[data-note='{singer}']"))
    expect tab.count(css(".singing")) == if singer == "" { 0 } else { 1 }
  }

  wait(1s)
  expect tab.is_visible("Hear the tune") and Speaker.heard.last() == "stop"
}

test "a draft's whistling stops if it's hushed, or the draft changes or is left" {
  tab = open_tab("/")
  start_writing(tab)
  tab.type("Title", "Haircut")
  tab.type("Melody", haircut)
  tab.click("Hear the tune")
  wait(1s)
  if each(true, false) {
    tab.click(each("Hush the birds", "Fast", "Cancel", "Save"))
  } else {
    tab.type("Melody", "G3")
  }

  wait(400ms)
  expect Speaker.heard == ["birds 90 120 120", "stop"] and tab.count(css(".singing")) == 0
}

test "a truck that's playing stops for the writing, and gives no verdict" {
  tab = open_tab("/")
  tab.set_frame_rate(4)
  weld(tab, ["octave", "twice", "model"])
  tab.click("Start the truck")
  start_writing(tab)
  expect Speaker.heard.last() == "stop"
  wait(9s)
  tab.click("Cancel")
  expect tab.count(role(:dialog)) == 0
}
