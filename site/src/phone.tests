// The page on a phone. These tests need a layout, so they run in Chromium.
import test_tabs { BoundingBox, BrowserTab, css, open_blank_tab }
import ./helpers { Listener, bench, chosen_note, spell, weld }
import ./puzzle { HeapNumber }
import ./speaker { Speaker }
import ./tunes { Tune }

with test_tabs, Speaker = Listener {}

fn open_on_phone(tune: Tune, heap: HeapNumber) -> BrowserTab {
  tab = open_blank_tab()
  tab.add_touch_screen()
  tab.resize(390, 800)
  job = "\{\"heap\": {heap}}"
  tab.store(:local, "garage", "\{\"tune\": \"{tune.name}\", \"jobs\": [[\"{tune.name}\", {job}]]}")
  tab.visit("/")
  tab
}

const chosen_card = ".stand:has([aria-pressed=true])"

const needed_for_play: List<Text> = [
  ".masthead button",
  ".sprung, .tire, .mount",
  ".bird",
  chosen_card,
  ".advice .speech",
  ".advice button",
  ".ruler, .laid-out > *, .reading",
  ".tools button",
  ".heap header button",
  ".pile",
]

fn is_on_screen(box: BoundingBox) -> Bool {
  box.x >= 0.0 and box.y >= 0.0 and box.x + box.width <= 390.0 and box.y + box.height <= 800.0
}

// The parts that a player needs, and that are missing or not wholly on the screen.
fn out_of_sight(tab: BrowserTab) -> List<Text> {
  needed_for_play.filter(part => {
    boxes = tab.bounding_boxes(css(part))
    boxes.is_empty() or not boxes.all(is_on_screen)
  })
}

test "a phone's first screen has all that's needed to play" {
  tab = open_on_phone(:buns, 1)
  expect tab.count(css(".pile")) == 14 and out_of_sight(tab) == []
}

test "so it does with 21 piles, whether the bench is empty or full" {
  tab = open_on_phone(:king, 55)
  expect tab.count(css(".pile")) == 21 and out_of_sight(tab) == []
  spell(tab, "ywuuttsss")
  expect bench(tab).size == 9 and out_of_sight(tab) == []
}

test "the chosen note's card comes into view after a weld, or a tap on the truck" {
  tab = open_on_phone(:king, 1)
  weld(tab, ["hotel", "over", "shear", "were"])
  expect chosen_note(tab) == "D4" and is_on_screen(tab.bounding_box(css(chosen_card)))
  tab.tap(css(".mount .label", text: "A4"))
  expect chosen_note(tab) == "A4" and is_on_screen(tab.bounding_box(css(chosen_card)))
}
