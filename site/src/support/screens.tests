// Screens of every size, and the most crowded things to show on them.
import test_tabs { BoundingBox, BrowserTab, css, open_blank_tab }
import ../composition { Composition }
import ../organ { Organ }
import ../puzzle { HeapNumber, Puzzle }
import ../tunes { Tune }
import ./driving { spell }
import ./planting { plant }
import ./samples { composed, solved }

// From the narrowest screen up, with both sides of each width at which the layout changes.
pub const screen_widths: List<Int> =
  List.filled_by(23, i => 280 + 10 * i) + [341, 481, 560, 561, 640, 641, 860, 861, 1000, 1001, 1280]

// A whole organ with the list's widest word, and figures of four digits.
pub const widest_truck = "king.55.AH.COMMANDED.IS.SO.UP.US.AN.AT.IF"

const lowest_nine = "D3 Eb3 E3 F3 F#3 G3 Ab3 A3 Bb3"

// The most birds, the longest pipes and the widest title that an own tune can have.
pub fn crowded_tune() -> Composition {
  composed("{"{lowest_nine} ".repeat(7)}Bb3", title: "W".repeat(30))
}

// `has_other_heaps` leaves pipes in the tune's first heap, which adds a menu to the page.
pub fn open_on_phone(
  tune: Tune,
  heap: HeapNumber,
  has_other_heaps: Bool = false,
  is_touched: Bool = true,
) -> BrowserTab {
  tab = open_blank_tab()
  if is_touched { tab.add_touch_screen() }
  tab.resize(390, 800)
  tab.visit("/")
  earlier: List<Organ> = if has_other_heaps { [solved(Puzzle(tune, 1))] } else { [] }
  plant(tab, earlier + [Organ(Puzzle(tune, heap))])
  tab
}

pub fn is_on_screen(box: BoundingBox, width: F64 = 390.0, height: F64 = 800.0) -> Bool {
  box.x >= 0.0 and box.y >= 0.0 and box.x + box.width <= width and box.y + box.height <= height
}

// Goes through the wordiest and widest states of the page, and looks at each.
pub fn play_badly(tab: BrowserTab, puzzle: Puzzle, look: fn()) {
  look()
  spell(tab, puzzle.heap.bytes.sorted().reversed()[..10].utf8_lossy())
  look()  // The bench has the nine longest pieces, and refuses a tenth.
  tab.press("escape")

  // Each word of the answer goes onto the note before its own.
  for stand in 0..puzzle.answer.size {
    spell(tab, puzzle.answer[(stand + 1) % puzzle.answer.size])
    look()
    tab.click(css(".tools .ghost"))
    look()
  }

  for key in ["left", "right", "ctrl+z", "enter"] {
    tab.press(key)
    look()
  }

  for button in ["Hint", "Start the truck", "Copy a link", "Stop the truck"] {
    tab.click(button)
    look()
  }

  tab.reload()
  look()
}

// Goes through the widest states of the open tune's editor, and looks at each. The last is its
// question before deleting.
pub fn write_badly(tab: BrowserTab, look: fn()) {
  tab.tap("Edit or delete this tune")
  tab.type("Melody", "{lowest_nine} {"W".repeat(90)} ".repeat(7))
  for button in ["Save", "Step 70, {"W".repeat(90)}", "Insert before", "Hear the tune", "Delete"] {
    tab.tap(button)
    look()
  }
}
