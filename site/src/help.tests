import test_tabs { BrowserTab, css, open_tab }
import ./support/driving { laid_out, spell }
import ./support/samples { screen_widths }

test "the help's examples are measured, and its keys don't reach the bench" with test_tabs {
  tab = open_tab("/")
  spell(tab, "co")
  tab.click("How to play")
  expect tab.texts(css(".measure")) == ["71 cm, 248 Hz", "60 cm, 294 Hz", "60 cm, 294 Hz"]
  spell(tab, "a")
  tab.press("escape")
  spell(tab, "w")
  expect laid_out(tab) == "COW" and tab.count(css(".measure")) == 0
}

test "the help says how to write a tune, and fits its box" with test_tabs {
  tab = open_tab("/")
  tab.resize(each(390, 1280), 800)
  tab.click("How to play")
  expect tab.is_visible("Your own tunes") and tab.has_text(css(".help"), "Write a tune")
  expect not tab.overflows_horizontally(css(".help"))
}

test "the help says how to send a truck" with test_tabs {
  tab = open_tab("/")
  tab.click("How to play")
  expect tab.has_text(css(".help"), "“Copy a link” at any time, to send your truck as it stands")
}

test "on a narrow screen the help scrolls only down, and its examples are whole and to scale"
    with test_tabs {
  tab = open_tab("/")
  (width, height) = each((280, 650), (320, 740))
  tab.resize(width, height)
  tab.click("How to play")
  expect_whole_examples(tab)
}

fn expect_whole_examples(tab: BrowserTab) {
  expect not tab.overflows_horizontally(css(".help, .examples, .example, .example > *"))
  expect tab.texts(css(".measure")) == ["71 cm, 248 Hz", "60 cm, 294 Hz", "60 cm, 294 Hz"]

  // These are the lengths of the letters in HORN, TUBA and ABUT.
  lengths = [12.0, 19.0, 22.0, 18.0, 24.0, 25.0, 6.0, 5.0, 5.0, 6.0, 25.0, 24.0]
  pieces = tab.bounding_boxes(css(".example .piece"))
  scale = pieces[0].width / lengths[0]
  expect scale >= 2.0
  for i, length in lengths { expect (pieces[i].width - scale * length).abs() < 0.1 }
}

test "the examples are whole and to scale at every width" with test_tabs {
  set_time_limit(120s)
  tab = open_tab("/")
  tab.click("How to play")
  for width in screen_widths {
    tab.resize(width, 800)
    expect_whole_examples(tab)
  }
}
