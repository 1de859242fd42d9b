import test_tabs { BrowserTab, css, open_tab, role }
import ./speaker { Speaker }
import ./support/driving { chosen_note, laid_out, pipes, reading, spell, weld }
import ./support/listening { Listener }

with test_tabs, Speaker = Listener {}

test "undoing welds goes back through the notes that they were for" {
  tab = open_tab("/")
  weld(tab, ["cat", "sun"])
  tab.click("Undo")
  expect laid_out(tab) == "SUN" and chosen_note(tab) == "A3"
  expect reading(tab) == "66 cm is 14 cm too short for A3."
  tab.press("ctrl+z")
  expect laid_out(tab) == "CAT" and chosen_note(tab) == "G3"
  expect reading(tab) == "36 cm is 54 cm too short for G3."
  tab.press("enter")
  expect pipes(tab) == ["CAT", "No pipe", "No pipe"]
}

test "an undone word that suits another note is still offered to it" {
  tab = open_tab("/")
  weld(tab, ["twice"])
  expect pipes(tab) == ["No pipe", "TWICE", "No pipe"]
  tab.click("Undo")
  expect chosen_note(tab) == "G3" and reading(tab) == "80 cm is dead on for A3."
  expect tab.texts(css(".tools button:not(.icon)")) == ["Weld onto A3", "G3 anyway"]
}

test "undoing a cut or a new heap chooses the note from before it" {
  tab = open_tab("/")
  weld(tab, ["octave", "twice"])
  for step in ["Cut up OCTAVE on G3", "New heap"] {
    tab.click(step)
    expect chosen_note(tab) == "G3"
    tab.click("Undo")
    expect tab.is_visible("Heap no. 1") and pipes(tab) == ["OCTAVE", "TWICE", "No pipe"]
    expect chosen_note(tab) == "B3"
  }
}

// The first two are dead on in heap no. 1, and the rest are sour and can be made from most heaps.
type Word = twice | middle | so | on | us

type Move =
  | next_note
  | hint
  | lay_out(Word)
  | weld(Word, is_insistent: Bool)
  | cut
  | new_heap
  | old_heap
  | undo

// Every pipe, piece and figure that a player is working with, and the note that's chosen.
fn work_in_hand(tab: BrowserTab) -> List<Text> {
  [chosen_note(tab), laid_out(tab)] + tab.texts(css(".stand .note, .tools, .heap h2, .pile .tag"))
}

// Makes the move if it can be made. For one that Undo takes back, returns the work from just
// before.
fn make_move(tab: BrowserTab, move: Move) -> List<Text>? {
  if move is :lay_out(word) | :weld(word, _) {
    tab.press("escape")
    spell(tab, word.name)
  }

  before = work_in_hand(tab)
  match move {
    :next_note => tab.press("right")
    :hint if tab.is_enabled(css(".advice button")) => tab.click(css(".advice button"))
    :weld(_, is_insistent) if tab.is_enabled(css(".tools .primary")) => {
      anyway = css(".tools .ghost")
      if is_insistent and tab.is_visible(anyway) { tab.click(anyway) } else { tab.press("enter") }
      return before
    }
    :cut if pipes(tab).find_where(word => word != "No pipe") is some(stand) => {
      tab.click(css(".stand:nth-child({stand + 1}) .cut"))
      return before
    }
    :new_heap => {
      tab.click("New heap")
      return before
    }
    :old_heap if tab.is_visible(role(:button, "Other heaps")) => {
      tab.click("Other heaps")
      tab.click(tab.texts(role(:menuitem))[0])
      return before
    }
    else => {}
  }

  none
}

test "each Undo puts back the work as it was just before its step" (moves: [Move; 10]) {
  set_time_limit(120s)
  tab = open_tab("/")
  var earlier = List<List<Text>>()
  for move in moves {
    if make_move(tab, move) is some(before) { earlier.push(before) }
    if move == :undo and earlier.pop() is some(before) {
      tab.click("Undo")
      expect work_in_hand(tab) == before
    }
  }

  for before in reverse earlier {
    tab.press("ctrl+z")
    expect work_in_hand(tab) == before
  }

  expect tab.is_disabled("Undo")
}

test "Undo goes back 100 steps and no further" {
  set_time_limit(120s)
  tab = open_tab("/")
  for _ in 0..101 { tab.click("New heap") }
  expect tab.is_visible("Heap no. 102")
  for _ in 0..100 {
    expect tab.is_enabled("Undo")
    tab.click("Undo")
  }

  expect tab.is_visible("Heap no. 2") and tab.is_disabled("Undo")
}
