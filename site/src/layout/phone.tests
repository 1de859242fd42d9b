// On a phone, all that's needed is on one screen and large enough to touch. These tests need a
// layout, so they run in Chromium.
import test_tabs { BrowserTab, css, open_blank_tab }
import ../classics { Classic }
import ../puzzle { HeapNumber, Puzzle }
import ../speaker { Speaker }
import ../support/driving {
  cards, chosen_note, copied_address, laid_out, open_title, open_tune, pile, piles, spell, weld,
  write_tune,
}
import ../support/listening { Listener }
import ../support/samples { haircut }
import ../support/screens { crowded_tune, is_on_screen, open_on_phone, play_badly, write_badly }

with test_tabs, Speaker = Listener {}

const chosen_card = ".stand:has([aria-pressed=true])"

const needed_for_play: List<Text> = [
  ".masthead button",
  ".sprung, .tire, .mount",
  ".bird",
  chosen_card,
  ".advice .speech",
  ".advice button",
  ".ruler, .laid-out > *, .reading",
  ".tools button",
  ".heap header button",
  ".pile",
]

// The parts that a player needs, and that are missing or not wholly on the screen.
fn out_of_sight(tab: BrowserTab, width: F64 = 390.0, height: F64 = 800.0) -> List<Text> {
  needed_for_play.filter(part => {
    boxes = tab.bounding_boxes(css(part))
    boxes.is_empty() or not boxes.all(box => is_on_screen(box, width: width, height: height))
  })
}

test "a phone's first screen has all that's needed to play" {
  tab = open_on_phone(:classic(:buns), 1)
  expect tab.count(css(".pile")) == 14 and out_of_sight(tab) == []
}

test "a phone's screen has all that's needed with 21 piles, whether the bench is empty or full" {
  tab = open_on_phone(:classic(:king), 55)
  expect tab.count(css(".pile")) == 21 and out_of_sight(tab) == []
  spell(tab, "ywuuttsss")
  expect laid_out(tab).size == 9 and out_of_sight(tab) == []
}

test "the chosen note's card comes into view after a weld, or a tap on the truck" {
  tab = open_on_phone(:classic(:king), 1)
  weld(tab, ["hotel", "over", "shear", "were"])
  expect chosen_note(tab) == "D4" and is_on_screen(tab.bounding_box(css(chosen_card)))
  tab.tap(css(".mount .label", text: "A4"))
  expect chosen_note(tab) == "A4" and is_on_screen(tab.bounding_box(css(chosen_card)))
}

// For each tune, a heap with a long number, and how many piles it has. That's the most, up to 21,
// of any among its last 12,000 heaps.
const crowded_heaps: List<(Classic, HeapNumber, Int)> = [
  (:buns, 995_157, 18),
  (:lamb, 994_531, 19),
  (:joy, 998_730, 20),
  (:fifth, 993_419, 21),
  (:star, 995_668, 21),
  (:grace, 996_005, 21),
  (:jacques, 999_897, 21),
  (:birthday, 999_892, 21),
  (:king, 999_984, 21),
]

expect crowded_heaps.map(heap => heap.0) == Classic.all

test "in every tune, all that's needed stays on a phone's screen" {
  set_time_limit(120s)
  (tune, heap, pile_count) = each(crowded_heaps)
  tab = open_on_phone(:classic(tune), heap, has_other_heaps: true)
  expect tab.count(css(".pile")) == pile_count
  play_badly(tab, Puzzle(:classic(tune), heap), () => {
    expect out_of_sight(tab) == [] and not tab.overflows_horizontally(css("html"))
    expect tab.bounding_box(css(".stage")).height >= 180.0
  })
}

test "each pile is large enough to touch, and its figures to read" {
  tab = open_on_phone(:classic(:king), 55, is_touched: each(true, false))
  expect out_of_sight(tab) == []
  piles = tab.bounding_boxes(css(".pile"))
  tags = tab.bounding_boxes(css(".pile .tag"))
  for i, pile in piles {
    expect pile.width >= 40.0 and pile.height >= 40.0 and tags[i].height >= 13.0
    expect piles.count(other => other.overlaps(pile)) == 1
    expect piles.count(other => other.overlaps(tags[i])) == 1
  }
}

test "the chosen card comes into view in another tune, or when the screen gets narrower" {
  tab = open_on_phone(:classic(:king), 1)
  tab.resize(1280, 800)
  tab.press("left")
  tab.resize(390, 800)
  expect chosen_note(tab) == "A4" and out_of_sight(tab) == []

  // The first note is chosen both before and after, but the cards have been swiped away from it.
  tab.press("right")
  tab.scroll_by(css(".stands"), 900.0, 0.0)
  expect out_of_sight(tab) == [chosen_card]
  open_tune(tab, "Happy Birthday")
  expect out_of_sight(tab) == []
}

test "on a phone, a notice covers no pile or button" {
  tab = open_on_phone(:classic(:king), 55)
  tab.visit("/?truck=bun")
  notice = tab.bounding_box(css(".toast"))
  expect is_on_screen(notice) and out_of_sight(tab) == []
  expect not tab.bounding_boxes(css(".masthead button, main button"))
    .any(box => box.overlaps(notice))
}

test "a tap copies a link, and both ends of it fit a phone" {
  tab = open_on_phone(:classic(:king), 1)
  tab.tap(css(".mount .label", text: "A4"))
  for letter in ["A", "S", "H"] { tab.tap(pile(letter)) }
  for target in ["Weld onto A4", "Copy a link"] { tab.tap(target) }
  expect tab.is_visible(css(".toast")) and out_of_sight(tab) == []

  friend = open_blank_tab(browser: "friend")
  friend.resize(390, 800)
  friend.visit(copied_address(tab))
  expect friend.is_visible("It still needs pipes for A3, B♭3, B3, C4, D4, E♭4, E4 and G4.")
  expect is_on_screen(friend.bounding_box(css(".unfinished")))
  expect not friend.overflows_horizontally(css("html"))
}

test "the button for a link takes no row of its own, on a phone or a wide screen" {
  tab = open_on_phone(:own(crowded_tune()), 1, has_other_heaps: true)
  for width in [360, 390, 768, 1001, 1101, 1280] {
    tab.resize(width, 800)
    expect tab.bounding_box(css(".masthead")).height <= if width <= 860 { 85.0 } else { 61.0 }
    expect tab.is_visible(css(".copy span")) == (width > 1100)
    expect tab.bounding_boxes(css(".masthead button"))
      .all(box => is_on_screen(box, width: F64(width)))
  }
}

test "coming home from the foot of a friend's page leaves nothing scrolled away" {
  tab = open_on_phone(:classic(:king), 1)
  weld(tab, ["hotel"])
  tab.visit("/?truck=king.55.{Puzzle(:classic(:king), 55).answer.join(".")}")
  tab.click("Try the same heap")
  expect tab.is_visible(css(".toast")) and out_of_sight(tab) == []
}

test "an upright tablet has all that's needed to play on one screen" {
  tab = open_on_phone(:classic(:king), 55)
  tab.resize(768, 1024)
  tab.press("left")
  expect out_of_sight(tab, width: 768.0, height: 1024.0) == []
}

test "an own tune is played on a phone's one screen, even with 24 piles" {
  set_time_limit(240s)
  (heap, pile_count) = each<(HeapNumber, Int)>((999_984, 21), (963_759, 24))
  tab = open_on_phone(:own(crowded_tune()), heap, has_other_heaps: true)
  boxes = tab.bounding_boxes(css(".pile"))
  expect boxes.size == pile_count and boxes.all(box => box.width >= 40.0 and box.height >= 40.0)
  expect tab.bounding_boxes(css(".pile .tag"))
    .all(tag => boxes.count(box => box.overlaps(tag)) == 1)
  play_badly(tab, Puzzle(:own(crowded_tune()), heap), () => {
    expect out_of_sight(tab) == [] and not tab.overflows_horizontally(css("html"))
  })
}

fn are_large_enough(tab: BrowserTab, controls: Str) -> Bool {
  boxes = tab.bounding_boxes(css(controls))
  not boxes.is_empty() and boxes.all(box => box.width >= 40.0 and box.height >= 40.0)
}

test "the editor's buttons are large enough to touch, and its question is on the screen" {
  set_time_limit(120s)
  tab = open_on_phone(:own(crowded_tune()), 1, has_other_heaps: true)
  tab.resize(each(280, 390), 800)
  expect are_large_enough(tab, ".edit")
  tab.tap("Tune")
  expect are_large_enough(tab, ".write")
  tab.press("escape")

  write_badly(tab, () => { expect are_large_enough(tab, "button, input") })
  expect is_on_screen(tab.bounding_box(css("dialog")))
}

test "a tune that's tapped in is the same as one that's typed, and the keys stay where they are" {
  set_time_limit(120s)
  tab = open_on_phone(:classic(:buns), 1)
  for button in ["Tune", "Write a tune"] { tab.tap(button) }
  tab.type("Title", "Haircut")
  tab.tap("Dot, for a rest")
  tab.tap("Remove last")
  keyboard = tab.bounding_box(css(".keyboard"))
  for word in haircut.words() {
    tab.tap(match word {
      "-" => "Dash, to hold the note"
      "." => "Dot, for a rest"
      else => word.replace("#", "♯")
    })

    expect tab.bounding_box(css(".keyboard")) == keyboard
  }

  expect tab.bounding_box(css(".tray")).overlaps(tab.bounding_box("Add at the end"))
  tab.tap("Save")
  expect open_title(tab) == "10. Haircut" and out_of_sight(tab) == []
  tapped = (cards(tab), piles(tab), tab.bounding_boxes(css(".bird")))

  write_tune(tab, "Haircut", "g3 - d3 D3  e3 - d3 - . . Gb3 - G3 - - -")
  expect open_title(tab) == "11. Haircut"
  expect (cards(tab), piles(tab), tab.bounding_boxes(css(".bird"))) == tapped
}
