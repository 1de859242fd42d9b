import test_tabs { css, open_tab }
import ./support/driving { laid_out, spell }

test "the help's examples are measured, and its keys don't reach the bench" with test_tabs {
  tab = open_tab("/")
  spell(tab, "co")
  tab.click("How to play")
  expect tab.texts(css(".measure")) == ["71 cm, 248 Hz", "60 cm, 294 Hz", "60 cm, 294 Hz"]
  spell(tab, "a")
  tab.press("escape")
  spell(tab, "w")
  expect laid_out(tab) == "COW" and tab.count(css(".measure")) == 0
}

test "the help says how to write a tune, on a phone and on a wide screen" with test_tabs {
  tab = open_tab("/")
  tab.resize(each(390, 1280), 800)
  tab.click("How to play")
  expect tab.is_visible("Your own tunes") and tab.has_text(css(".help"), "Write a tune")
}

test "the help says how to send a truck" with test_tabs {
  tab = open_tab("/")
  tab.click("How to play")
  expect tab.has_text(css(".help"), "“Copy a link” at any time, to send your truck as it stands")
}
