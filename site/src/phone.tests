// The page on a phone. These tests need a layout, so they run in Chromium.
import json
import test_tabs { BoundingBox, BrowserTab, css, open_blank_tab }
import ./garage { Garage }
import ./helpers { Listener, bench, chosen_note, open_tune, spell, weld }
import ./organ { Organ }
import ./puzzle { HeapNumber, Puzzle }
import ./speaker { Speaker }
import ./tunes { Tune }

with test_tabs, Speaker = Listener {}

// `has_other_heaps` leaves pipes in the tune's first heap, which adds a menu to the page.
fn open_on_phone(
  tune: Tune,
  heap: HeapNumber,
  has_other_heaps: Bool = false,
  is_touched: Bool = true,
) -> BrowserTab {
  var garage = Garage {}
  if has_other_heaps {
    garage.park(Organ.rebuilt(Puzzle(tune, 1), Puzzle(tune, 1).answer))
  }

  garage.park(Organ(Puzzle(tune, heap)))

  tab = open_blank_tab()
  if is_touched { tab.add_touch_screen() }
  tab.resize(390, 800)
  tab.store(:local, "garage", json.encode(garage))
  tab.visit("/")
  tab
}

const chosen_card = ".stand:has([aria-pressed=true])"

const needed_for_play: List<Text> = [
  ".masthead button",
  ".sprung, .tire, .mount",
  ".bird",
  chosen_card,
  ".advice .speech",
  ".advice button",
  ".ruler, .laid-out > *, .reading",
  ".tools button",
  ".heap header button",
  ".pile",
]

fn is_on_screen(box: BoundingBox) -> Bool {
  box.x >= 0.0 and box.y >= 0.0 and box.x + box.width <= 390.0 and box.y + box.height <= 800.0
}

// The parts that a player needs, and that are missing or not wholly on the screen.
fn out_of_sight(tab: BrowserTab) -> List<Text> {
  needed_for_play.filter(part => {
    boxes = tab.bounding_boxes(css(part))
    boxes.is_empty() or not boxes.all(is_on_screen)
  })
}

test "a phone's first screen has all that's needed to play" {
  tab = open_on_phone(:buns, 1)
  expect tab.count(css(".pile")) == 14 and out_of_sight(tab) == []
}

test "so it does with 21 piles, whether the bench is empty or full" {
  tab = open_on_phone(:king, 55)
  expect tab.count(css(".pile")) == 21 and out_of_sight(tab) == []
  spell(tab, "ywuuttsss")
  expect bench(tab).size == 9 and out_of_sight(tab) == []
}

test "the chosen note's card comes into view after a weld, or a tap on the truck" {
  tab = open_on_phone(:king, 1)
  weld(tab, ["hotel", "over", "shear", "were"])
  expect chosen_note(tab) == "D4" and is_on_screen(tab.bounding_box(css(chosen_card)))
  tab.tap(css(".mount .label", text: "A4"))
  expect chosen_note(tab) == "A4" and is_on_screen(tab.bounding_box(css(chosen_card)))
}

fn letter_count(puzzle: Puzzle) -> Int { Set.of(puzzle.heap.bytes).size }

// A heap with a long number, and with as many piles as can be found, up to a limit.
fn crowded_heap(tune: Tune, most_letters: Int) -> Puzzle {
  List
      .filled_by(2200, i => Puzzle(tune, HeapNumber(999_999 - i)))
      .filter(puzzle => letter_count(puzzle) <= most_letters)
      .max_by(letter_count)
    else panic("every heap has more letters")
}

// Goes through the wordiest and widest states of the page, and looks at each.
fn play_badly(tab: BrowserTab, puzzle: Puzzle, look: fn()) {
  look()
  spell(tab, puzzle.heap.bytes.sorted().reversed()[..10].utf8_lossy())
  look()  // The bench has the nine longest pieces, and refuses a tenth.
  tab.press("escape")

  // Each word of the answer goes onto the note before its own.
  for stand in 0..puzzle.answer.size {
    spell(tab, puzzle.answer[(stand + 1) % puzzle.answer.size])
    look()
    tab.click(css(".tools .ghost"))
    look()
  }

  for key in ["left", "right", "ctrl+z", "enter"] {
    tab.press(key)
    look()
  }

  for button in ["Hint", "Start the truck", "Stop the truck"] {
    tab.click(button)
    look()
  }

  tab.reload()
  look()
}

test "in every tune, all that's needed stays on a phone's screen" {
  set_time_limit(120s)
  puzzle = crowded_heap(each(Tune.all), 21)
  tab = open_on_phone(puzzle.tune, puzzle.number, has_other_heaps: true)
  play_badly(tab, puzzle, () => {
    expect out_of_sight(tab) == [] and not tab.overflows_horizontally(css("html"))
    expect tab.bounding_box(css(".stage")).height >= 180.0
  })
}

test "each pile is large enough to touch, and its figures to read" {
  tab = open_on_phone(:king, 55, is_touched: each(true, false))
  expect out_of_sight(tab) == []
  piles = tab.bounding_boxes(css(".pile"))
  tags = tab.bounding_boxes(css(".pile .tag"))
  for i, pile in piles {
    expect pile.width >= 40.0 and pile.height >= 40.0 and tags[i].height >= 13.0
    expect piles.count(other => other.overlaps(pile)) == 1
    expect piles.count(other => other.overlaps(tags[i])) == 1
  }
}

test "the chosen card comes into view in another tune, or when the screen gets narrower" {
  tab = open_on_phone(:king, 1)
  tab.resize(1280, 800)
  tab.press("left")
  tab.resize(390, 800)
  expect chosen_note(tab) == "A4" and out_of_sight(tab) == []

  // The first note is chosen both before and after, but the cards have been swiped away from it.
  tab.press("right")
  tab.scroll_by(css(".stands"), 900.0, 0.0)
  expect out_of_sight(tab) == [chosen_card]
  open_tune(tab, "Happy Birthday")
  expect out_of_sight(tab) == []
}

test "a smaller screen, or a heap of more letters, never scrolls sideways" {
  set_time_limit(120s)
  puzzle = crowded_heap(:king, 26)
  expect letter_count(puzzle) > 21
  tab = open_on_phone(:king, puzzle.number, has_other_heaps: true)
  tab.resize(each(280, 320, 390), 568)
  play_badly(tab, puzzle, () => { expect not tab.overflows_horizontally(css("html")) })
  for pipe_count in [1, 9] {
    tab.visit("/?truck=king.{puzzle.number}.{puzzle.answer[..pipe_count].join(".")}")
    expect not tab.overflows_horizontally(css("html"))
  }
}
