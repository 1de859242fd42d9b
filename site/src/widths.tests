// Every page and dialog, at every width. These tests need a layout, so they run in Chromium.
import test_tabs { BrowserTab, css }
import ./folder { Folder }
import ./speaker { Speaker }
import ./support/driving { edit_melody, open_editor, write_tune }
import ./support/listening { Listener }
import ./support/pinned { old_trucks }
import ./support/planting { open_saved_steps, planted_id, play_to_verdict, store_folder }
import ./support/samples { composed, screen_widths, widest_truck }

with test_tabs, Speaker = Listener {}

const wide_title = "W".repeat(30)

// `shown` is what has to fit, besides the page itself.
table Screen           | shown: Str {
  yard                 | ".own"
  tunes                | "[role=listbox]"
  other_heaps          | "[role=menu]"
  help                 | ".help"
  sour_verdict         | ".review"
  tuned_verdict        | ".review"
  editor               | ".writer"
  delete_question      | ".confirm"
  replace_question     | ".confirm"
  start_again_question | ".confirm"
  friends_truck        | ".visit"
  damaged_truck        | ".visit"
}

// Each is opened with the widest things that it can hold.
fn open(screen: Screen) -> BrowserTab {
  tab = open_saved_steps()
  match screen {
    :yard => write_tune(tab, wide_title, "D3 Eb3 E3 F3 F#3 G3 Ab3 A3 Bb3")
    :tunes => {
      write_tune(tab, wide_title, "G3 A3 B3")
      tab.click("Tune")
    }
    :other_heaps => for button in ["New heap", "Other heaps"] { tab.click(button) }
    :help => tab.click("How to play")
    :sour_verdict => play_to_verdict(tab, widest_truck)
    :tuned_verdict => {
      play_to_verdict(tab, "birthday.999999.{old_trucks[7].2}")
      expect tab.is_visible("Next: In the Hall of the Mountain King")
    }
    :editor => edit_melody(tab, "W".repeat(90))
    :delete_question => {
      write_tune(tab, wide_title, "G3 A3 B3")
      open_editor(tab)
      tab.click("Delete")
    }
    :replace_question => {
      open_editor(tab)
      var theirs = Folder {}
      theirs.save(planted_id, composed("B3 A3 G3"))
      store_folder(tab, theirs)
      tab.click("Save")
    }
    :start_again_question => edit_melody(tab, "G3 A3 C4")
    :friends_truck => tab.visit("/?truck={widest_truck}")
    :damaged_truck => tab.visit("/?truck=king.55.COMMANDED")
  }

  tab
}

test "from 280 pixels up, no page or dialog scrolls sideways or runs off the screen" {
  set_time_limit(120s)
  screen = each(Screen.all)
  tab = open(screen)
  too_narrow = screen_widths.filter(width => {
    tab.resize(width, 650)
    box = tab.bounding_box(css(screen.shown))
    box.x < 0.0
      or box.x + box.width > F64(width)
      or tab.overflows_horizontally(css("html, {screen.shown}"))
  })

  expect too_narrow == []
}
