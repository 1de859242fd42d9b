// Putting a save in the browser, and reading one back.
import json
import test_tabs { BrowserTab, open_tab, wait }
import ../folder { Folder }
import ../garage { Garage }
import ../links
import ../organ { Organ }
import ../puzzle { Puzzle }
import ../score
import ./samples { composed }

// A tab with an own tune open, which is Steps, with LOCKET on G3.
pub fn open_saved_steps() -> BrowserTab {
  var garage = Garage {}, folder = Folder {}
  steps = composed("G3 A3 B3", title: "Steps")
  folder.save("steps", steps)
  folder.park("steps", Organ.rebuilt(Puzzle(:own(steps), 1), ["LOCKET"]))
  garage.open(:own("steps"))

  tab = open_tab("/")
  tab.store(:unsent, "garage", json.encode(garage))
  tab.store(:unsent, "tunes", json.encode(folder))
  tab.reload()
  tab
}

// Makes the truck in a link the tab's own, and plays it to the verdict.
pub fn play_to_verdict(tab: BrowserTab, link: Str) {
  organ = links.read(link) else panic("that link is damaged")
  :classic(tune) = organ.puzzle.tune else panic("that isn't one of the nine")
  var garage = Garage {}
  garage.park(tune, organ)
  tab.store(:unsent, "garage", json.encode(garage))
  tab.reload()
  tab.set_frame_rate(1)
  tab.click("Start the truck")
  wait(Duration.from_ms(score.of(organ).duration_ms + 100))
}
