// New heaps, and the way back to old ones.
import test_tabs { css, open_tab, role }
import ./speaker { Speaker }
import ./support/driving { pipes, weld }
import ./support/listening { Listener }

with test_tabs, Speaker = Listener {}

test "a new heap starts the tune again but keeps its stars, and can be undone" {
  tab = open_tab("/")
  weld(tab, ["octave", "twice", "model"])
  tab.click("New heap")
  expect tab.is_visible("Heap no. 2") and tab.is_visible("21 loose")
  tab.click("Tune")
  expect tab.name_of(css("[aria-selected=true] .rating")) == "2 of 3 stars"
  expect tab.count(css("[role=option] .earned")) == 2
  tab.press("escape")

  tab.click("Undo")
  tab.reload()
  expect tab.is_visible("Heap no. 1") and pipes(tab) == ["OCTAVE", "TWICE", "MODEL"]
}

test "the heaps that have pipes can be gone back to after a reload, and a new heap has none" {
  tab = open_tab("/")
  weld(tab, ["octave"])
  expect not tab.is_visible("Other heaps")
  tab.click("New heap")
  weld(tab, ["spur"])
  for _ in 0..2 { tab.click("New heap") }
  tab.reload()
  tab.click("Other heaps")
  expect tab.texts(role(:menuitem)) == ["Back to heap no. 1", "Back to heap no. 2"]
  tab.click("Back to heap no. 1")
  weld(tab, ["twice"])
  expect pipes(tab) == ["OCTAVE", "TWICE", "No pipe"]

  tab.click("New heap")
  expect tab.is_visible("Heap no. 3") and pipes(tab) == ["No pipe", "No pipe", "No pipe"]
  tab.press_in("Other heaps", "enter")
  for key in ["down", "enter"] { tab.press(key) }
  expect pipes(tab) == ["SPUR", "No pipe", "No pipe"]
  tab.click("Other heaps")
  expect tab.texts(role(:menuitem)) == ["Back to heap no. 1"]
}

test "a new heap after the last goes round to the first that has no pipes" {
  tab = open_tab("/")
  weld(tab, ["octave"])
  tab.visit("/?truck=buns.999999.bare.bare.bare")
  for button in ["Try the same heap", "New heap"] { tab.click(button) }
  expect tab.is_visible("Heap no. 2") and pipes(tab) == ["No pipe", "No pipe", "No pipe"]
  tab.click("Other heaps")
  expect tab.texts(role(:menuitem)) == ["Back to heap no. 1"]
  tab.click("Back to heap no. 1")
  expect pipes(tab) == ["OCTAVE", "No pipe", "No pipe"]
}
