// Putting a save in the browser, and reading one back.
import json
import test_tabs { BrowserTab, open_tab, wait }
import ../folder { Folder }
import ../garage { Garage }
import ../links
import ../organ { Organ }
import ../puzzle { Puzzle }
import ../score
import ./samples { composed }

pub fn stored_garage(tab: BrowserTab) -> Garage {
  json.decode<Garage>(tab.stored(:unsent, "garage") else "")
}

pub fn stored_folder(tab: BrowserTab) -> Folder {
  json.decode<Folder>(tab.stored(:unsent, "tunes") else "")
}

// An open page takes these two for another tab's saves.
pub fn store_garage(tab: BrowserTab, garage: Garage) {
  tab.store(:unsent, "garage", json.encode(garage))
}

pub fn store_folder(tab: BrowserTab, folder: Folder, is_heard: Bool = true) {
  tab.store(:unsent, "tunes", json.encode(folder), is_heard: is_heard)
}

// The id of the first own tune that's planted.
pub const planted_id = "planted"

// Reloads the page with the save of a player who has built these organs in turn, so that the last
// is open. The tab has to be on the page already, since a blank one can't reach the area :unsent.
pub fn plant(tab: BrowserTab, organs: [Organ]) {
  var garage = Garage {}, folder = Folder {}
  for organ in organs {
    match organ.puzzle.tune {
      :classic(tune) => garage.park(tune, organ)
      :own(tune) => {
        id = folder.accept(planted_id, tune)
        folder.park(id, organ)
        garage.open(:own(id))
      }
    }
  }

  store_garage(tab, garage)
  if not folder.tunes.is_empty() { store_folder(tab, folder) }
  tab.reload()
}

pub fn open_with(organs: [Organ]) -> BrowserTab {
  tab = open_tab("/")
  plant(tab, organs)
  tab
}

// A tab with an own tune open, which is Steps, with LOCKET on G3.
pub fn open_saved_steps() -> BrowserTab {
  open_with([Organ.rebuilt(Puzzle(:own(composed("G3 A3 B3", title: "Steps")), 1), ["LOCKET"])])
}

// Makes the truck in a link the tab's own, and plays it to the verdict.
pub fn play_to_verdict(tab: BrowserTab, link: Str) {
  organ = links.read(link) else panic("that link is damaged")
  plant(tab, [organ])
  tab.set_frame_rate(1)
  tab.click("Start the truck")
  wait(Duration.from_ms(score.of(organ).duration_ms + 100))
}
