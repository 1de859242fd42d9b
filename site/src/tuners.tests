// The dials, in a verdict and on a friend's page. These tests need a layout, so they run in
// Chromium.
import test_tabs { BoundingBox, BrowserTab, css, open_tab }
import ./speaker { Speaker }
import ./support/listening { Listener }
import ./support/planting { play_to_verdict }
import ./support/screens { screen_widths, widest_truck }

with test_tabs, Speaker = Listener {}

fn middle(box: BoundingBox) -> F64 { box.x + box.width / 2.0 }

// How far along its dial each needle is, in percent.
fn needles(tab: BrowserTab) -> List<Text> {
  (dials, marks) = (tab.bounding_boxes(css(".dial")), tab.bounding_boxes(css(".needle")))
  List.filled_by(
    dials.size,
    i => (100.0 * (middle(marks[i]) - dials[i].x).abs() / dials[i].width).to_fixed(0),
  )
}

fn is_inside(inner: BoundingBox, outer: BoundingBox) -> Bool {
  inner.x >= outer.x and inner.x + inner.width <= outer.x + outer.width
}

// A part's box may be narrower than what's written in it, so that's measured too.
fn expect_legible(tab: BrowserTab, width: Int) {
  panel = tab.bounding_box(css(".tuners"))
  expect is_inside(panel, BoundingBox { x: 0.0, y: 0.0, width: F64(width), height: 0.0 })
  expect tab.bounding_boxes(css(".dial")).all(dial => dial.width >= 40.0)
  expect not tab.overflows_horizontally(css(".tuners, .tuners li > :not(.dial)"))

  parts = tab.bounding_boxes(css(".tuners li > *"))
  expect parts.all(
    part => is_inside(part, panel) and parts.count(other => other.overlaps(part)) == 1
  )
  marks = tab.bounding_boxes(css(".needle"))
  expect marks.all(mark => is_inside(mark, panel) and parts.count(part => part.overlaps(mark)) == 1)
}

fn open_dials(link: Str, is_verdict: Bool) -> BrowserTab {
  tab = open_tab(if is_verdict { "/" } else { "/?truck={link}" })
  if is_verdict { play_to_verdict(tab, link) }
  tab
}

test "on a narrow phone, the dials tell sharp, flat and true apart" {
  set_time_limit(120s)
  tab = open_dials("buns.1.COW.OCTAVE.MIDDLE", each(true, false))
  for width in [280, 320, 360] {
    tab.resize(width, 800)
    expect tab.texts(css(".tuners li"))
      == ["G3 COW 917 cents sharp", "A3 OCTAVE 204 cents flat", "B3 MIDDLE dead on"]
    expect_legible(tab, width)
    expect needles(tab) == ["100", "0", "50"]
  }
}

test "a long word leaves room for its dial and its figure" {
  tab = open_tab("/?truck=buns.1.MOISTENED.bare.bare")
  tab.resize(280, 800)
  expect tab.texts(css(".tuners b")) == ["MOISTENED"]
  expect_legible(tab, 280)
}

test "at every width, even the widest readings are whole and clear of each other" {
  set_time_limit(120s)
  tab = open_dials(widest_truck, each(true, false))
  expect tab.texts(css(".tuners li"))[..2]
    == ["A3 AH 2681 cents sharp", "B♭3 COMMANDED 608 cents flat"]
  for width in screen_widths {
    tab.resize(width, 800)
    expect_legible(tab, width)
  }
}

// The tests' browser draws no scroll bars. On a desktop, the page's and the verdict's take 15 each.
test "a window of 280 pixels has room for the verdict's dials beside two scroll bars" {
  set_time_limit(120s)
  tab = open_dials(widest_truck, true)
  tab.resize(250, 600)
  expect_legible(tab, 250)
}
