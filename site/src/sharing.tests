import test_tabs { BrowserTab, css, open_tab, role, wait }
import ./support/driving {
  chosen_note, copied_address, delete_tune, laid_out, open_title, own_titles, piles, pipes, spell,
  weld, write_tune,
}
import ./support/listening { Listener }
import ./support/samples { haircut, haircut_pipes, odd_title }

with test_tabs, Speaker = Listener {}

const copied_notice = "Copied. Whoever opens the link can hear your truck."

fn send(tab: BrowserTab) -> BrowserTab {
  tab.click("Copy a link")
  open_tab(copied_address(tab), browser: "friend")
}

// Each pipe on a friend's page, after its note.
fn shown_pipes(tab: BrowserTab) -> List<Text> {
  tab.texts(css(".tuners li > :first-child, .tuners b")).chunks(2).map(pair => pair.join(" "))
}

test "a friend sees and hears a truck with one pipe" {
  tab = open_tab("/")
  weld(tab, ["octave"])
  friend = send(tab)
  expect tab.is_visible(copied_notice)
  expect friend.texts(css(".visit .title")) == ["Hot Cross Buns"]
  expect shown_pipes(friend) == ["G3 OCTAVE"] and friend.count(css(".rating")) == 0
  expect friend.is_visible("It still needs pipes for A3 and B3.")

  friend.set_frame_rate(4)
  friend.click("Start the truck")
  expect Speaker.heard.last() == "truck 0 0 90"
  wait(9s)
  friend.click("Hear the tune")
  expect Speaker.heard.last() == "birds 71 80 90"
  friend.click("Go to my own truck")
  expect pipes(friend) == ["No pipe", "No pipe", "No pipe"] and friend.count(role(:dialog)) == 0
  expect friend.stored(:unsent, "garage") is none
}

test "copying leaves the bench, the chosen note, a hint and Undo as they were" {
  tab = open_tab("/")
  tab.click("New heap")
  weld(tab, ["spur", "move"])
  spell(tab, "fl")
  tab.click("Hint")
  before = (tab.texts(css("main")), tab.stored(:unsent, "garage"))
  friend = send(tab)
  expect laid_out(tab) == "FL" and chosen_note(tab) == "A3" and tab.is_visible(css(".clue"))
  expect (tab.texts(css("main")), tab.stored(:unsent, "garage")) == before
  tab.click("Undo")
  expect pipes(tab) == ["SPUR", "No pipe", "No pipe"]

  expect shown_pipes(friend) == ["G3 SPUR", "B3 MOVE"]
  expect friend.is_visible("It still needs a pipe for A3.")
  friend.click("Try the same heap")
  expect friend.is_visible("Heap no. 2") and friend.is_visible("21 loose")
  expect pipes(friend) == ["No pipe", "No pipe", "No pipe"]
}

test "a link keeps the pipes that it was copied with, and the friend keeps their own" {
  tab = open_tab("/")
  weld(tab, ["cow", "middle"])
  tab.click("Copy a link")
  for button in ["Cut up COW on G3", "Cut up MIDDLE on B3"] { tab.click(button) }
  earlier = open_tab("/", browser: "friend")
  weld(earlier, ["octave"])
  earlier.close()

  friend = open_tab(copied_address(tab), browser: "friend")
  expect shown_pipes(friend) == ["G3 COW", "B3 MIDDLE"]
  expect friend.texts(css(".tuners .tuning-sharp b")) == ["COW"]
  expect friend.is_visible("It still needs a pipe for A3.")
  friend.click("Try the same heap")
  expect pipes(friend) == ["OCTAVE", "No pipe", "No pipe"]
}

test "an own tune can be sent as soon as it's saved, and sent back with a pipe" {
  tab = open_tab("/")
  write_tune(tab, "Haircut", haircut)
  friend = send(tab)
  expect friend.texts(css(".visit .title")) == ["Haircut"] and friend.count(css(".bird")) == 7
  expect friend.is_visible("It has no pipes yet. Can you build it?")
  friend.click("Try the same heap")
  expect open_title(friend) == "10. Haircut" and piles(friend) == piles(tab)
  expect friend.is_visible("Heap no. 1") and friend.is_visible("30 loose")

  weld(friend, ["pound"])
  friend.click("Copy a link")
  tab.visit(copied_address(friend))
  expect shown_pipes(tab) == ["G3 POUND"]
  expect tab.is_visible("It still needs pipes for D3, E3 and F♯3.")
  tab.click("Try the same heap")
  expect own_titles(tab) == ["10. Haircut"] and pipes(tab).all(word => word == "No pipe")
}

test "a truck plays on to its verdict, whose button gives the same link" {
  tab = open_tab("/")
  tab.set_frame_rate(4)
  weld(tab, ["octave", "twice", "middle"])
  tab.click("Start the truck")
  wait(2s)
  friend = send(tab)
  link = tab.copied() else ""
  expect link.ends_with("/?truck=buns.1.OCTAVE.TWICE.MIDDLE")
  expect tab.is_visible("Stop the truck") and Speaker.heard.last() == "truck 71 80 90"
  expect friend.name_of(css(".visit .rating")) == "3 of 3 stars"
  expect friend.count(css(".unfinished, .damage")) == 0

  wait(7s)
  tab.set_clipboard("")
  tab.click("Copy a link for a friend")
  expect tab.copied() == link and tab.is_visible(copied_notice)
}

test "the keyboard alone copies a link, and doesn't weld the word on the bench" {
  tab = open_tab("/")
  weld(tab, ["octave"])
  spell(tab, "sun")
  for _ in 0..4 { tab.press("tab") }
  expect tab.is_focused("Copy a link")
  tab.press(each("enter", "space"))
  expect copied_address(tab) == "/?truck=buns.1.OCTAVE.bare.bare" and laid_out(tab) == "SUN"
  weld(tab, ["s"])
  expect pipes(tab) == ["OCTAVE", "SUNS", "No pipe"]
}

test "the keys still reach the bench once the notice has been dismissed" {
  tab = open_tab("/")
  spell(tab, "octav")
  for button in ["Copy a link", "Dismiss"] { tab.click(button) }
  weld(tab, ["e"])
  expect pipes(tab)[0] == "OCTAVE" and not tab.is_visible(copied_notice)
}

test "a copied link outlasts its tune, and brings it back" {
  set_time_limit(120s)
  tab = open_tab("/")
  tab.set_frame_rate(4)
  write_tune(tab, odd_title, haircut)
  before = piles(tab)
  weld(tab, haircut_pipes.map(word => word[..]))
  tab.click("Start the truck")
  wait(7s)
  for button in ["Copy a link for a friend", "Save the recording", "Back to the yard"] {
    tab.click(button)
  }

  expect tab.downloads()[0].body.size == 44 + 2 * 24 * (700 + 16 * 300 + 500)
  link = copied_address(tab)
  delete_tune(tab)

  tab.visit(link)
  expect tab.texts(css(".visit .title")) == [odd_title]
    and tab.texts(css(".tuners b")) == haircut_pipes
  tab.click("Start the truck")
  wait(500ms)
  for note in [
    "G3", "G3", "D3", "D3", "E3", "E3", "D3", "D3", "", "", "F♯3", "F♯3", "G3", "G3", "G3", "G3",
    "",
  ] {
    wait(300ms)
    expect tab.texts(css(".blowing .label")).join("") == note
  }

  tab.click("Go to my own truck")
  expect own_titles(tab) == []
  for _ in 0..2 {
    tab.visit(link)
    tab.click("Try the same heap")
    expect own_titles(tab) == ["10. {odd_title}"] and piles(tab) == before
  }
}
