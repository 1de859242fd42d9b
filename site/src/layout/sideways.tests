// No page, menu or dialog scrolls sideways, at any width. These tests need a layout, so they run in
// Chromium.
import test_tabs { BrowserTab, css, open_tab }
import ../folder { Folder }
import ../links
import ../organ { Organ }
import ../puzzle { Puzzle }
import ../speaker { Speaker }
import ../support/driving { edit_melody, open_editor, open_tune, spell, weld, write_tune }
import ../support/listening { Listener }
import ../support/pinned { old_trucks }
import ../support/planting { open_saved_steps, planted_id, play_to_verdict, store_folder }
import ../support/samples { composed }
import ../support/screens {
  crowded_tune, open_on_phone, play_badly, screen_widths, widest_truck, write_badly,
}

with test_tabs, Speaker = Listener {}

const wide_title = "W".repeat(30)

// `shown` is what has to fit, besides the page itself.
table Screen           | shown: Str {
  yard                 | ".own"
  tunes                | "[role=listbox]"
  other_heaps          | "[role=menu]"
  help                 | ".help"
  sour_verdict         | ".verdict"
  tuned_verdict        | ".verdict"
  editor               | ".editor"
  delete_question      | ".confirm"
  replace_question     | ".confirm"
  start_again_question | ".confirm"
  friends_truck        | ".visit"
  damaged_truck        | ".visit"
}

// Each is opened with the widest things that it can hold.
fn open(screen: Screen) -> BrowserTab {
  tab = open_saved_steps()
  match screen {
    :yard => write_tune(tab, wide_title, "D3 Eb3 E3 F3 F#3 G3 Ab3 A3 Bb3")
    :tunes => {
      write_tune(tab, wide_title, "G3 A3 B3")
      tab.click("Tune")
    }
    :other_heaps => for button in ["New heap", "Other heaps"] { tab.click(button) }
    :help => tab.click("How to play")
    :sour_verdict => play_to_verdict(tab, widest_truck)
    :tuned_verdict => {
      play_to_verdict(tab, "birthday.999999.{old_trucks[7].2}")
      expect tab.is_visible("Next: In the Hall of the Mountain King")
    }
    :editor => edit_melody(tab, "W".repeat(90))
    :delete_question => {
      write_tune(tab, wide_title, "G3 A3 B3")
      open_editor(tab)
      tab.click("Delete")
    }
    :replace_question => {
      open_editor(tab)
      var theirs = Folder {}
      _ = theirs.add(planted_id, composed("B3 A3 G3"))
      store_folder(tab, theirs)
      tab.click("Save")
    }
    :start_again_question => edit_melody(tab, "G3 A3 C4")
    :friends_truck => tab.visit("/?truck={widest_truck}")
    :damaged_truck => tab.visit("/?truck=king.55.COMMANDED")
  }

  tab
}

test "from 280 pixels up, no page or dialog scrolls sideways or runs off the screen" {
  set_time_limit(120s)
  screen = each(Screen.all)
  tab = open(screen)
  too_narrow = screen_widths.filter(width => {
    tab.resize(width, 650)
    box = tab.bounding_box(css(screen.shown))
    box.x < 0.0
      or box.x + box.width > F64(width)
      or tab.overflows_horizontally(css("html, {screen.shown}"))
  })

  expect too_narrow == []
}

test "a smaller screen, or a heap of more letters, never scrolls sideways" {
  set_time_limit(120s)
  puzzle = Puzzle(:classic(:king), 997_868)
  tab = open_on_phone(:classic(:king), puzzle.number, has_other_heaps: true)
  expect tab.count(css(".pile")) == 22
  tab.resize(each(280, 320, 390), 568)
  play_badly(tab, puzzle, () => { expect not tab.overflows_horizontally(css("html")) })
  for pipe_count in [1, 9] {
    tab.visit("/?truck=king.{puzzle.number}.{puzzle.answer[..pipe_count].join(".")}")
    expect not tab.overflows_horizontally(css("html"))
  }
}

test "the largest organ's yard doesn't scroll sideways at 360 pixels, with two notes to weld onto" {
  tab = open_tab("/")
  tab.resize(360, 740)
  open_tune(tab, "Mountain King")
  weld(tab, ["hotel", "over", "shear"])
  spell(tab, "ash")
  expect tab.is_visible("C4 anyway") and not tab.overflows_horizontally(css("html"))
}

test "on a touch screen, the widest own tune's menu, editor and link never scroll sideways" {
  set_time_limit(120s)
  tab = open_on_phone(:own(crowded_tune()), 1, has_other_heaps: true)
  tab.resize(each(280, 390), 800)
  tab.tap("Tune")
  expect not tab.overflows_horizontally(css("[role=listbox]"))
  tab.press("escape")

  write_badly(tab, () => { expect not tab.overflows_horizontally(css("html")) })
  expect not tab.overflows_horizontally(css("dialog"))
  tab.visit("/?truck={links.write(Organ(Puzzle(:own(crowded_tune()), 1)))}")
  expect tab.is_visible("W".repeat(30)) and not tab.overflows_horizontally(css("html"))
}

fn expect_whole_examples(tab: BrowserTab) {
  expect not tab.overflows_horizontally(css(".help, .examples, .example, .example > *"))
  expect tab.texts(css(".measure")) == ["71 cm, 248 Hz", "60 cm, 294 Hz", "60 cm, 294 Hz"]

  // These are the lengths of the letters in HORN, TUBA and ABUT.
  lengths = [12.0, 19.0, 22.0, 18.0, 24.0, 25.0, 6.0, 5.0, 5.0, 6.0, 25.0, 24.0]
  pieces = tab.bounding_boxes(css(".example .piece"))
  scale = pieces[0].width / lengths[0]
  expect scale >= 2.0
  for i, length in lengths { expect (pieces[i].width - scale * length).abs() < 0.1 }
}

test "on a narrow screen the help scrolls only down, and its examples are whole and to scale" {
  tab = open_tab("/")
  (width, height) = each((280, 650), (320, 740))
  tab.resize(width, height)
  tab.click("How to play")
  expect_whole_examples(tab)
}

test "at every width, the help doesn't scroll sideways and its examples are whole and to scale" {
  set_time_limit(120s)
  tab = open_tab("/")
  tab.click("How to play")
  for width in screen_widths {
    tab.resize(width, 800)
    expect_whole_examples(tab)
  }
}
