// The dials, in a verdict and on a friend's page. These tests need a layout, so they run in
// Chromium.
import test_tabs { BoundingBox, BrowserTab, css, open_tab, wait }
import ./helpers { Listener, spell }
import ./speaker { Speaker }

with test_tabs, Speaker = Listener {}

fn middle(box: BoundingBox) -> F64 { box.x + box.width / 2.0 }

// How far along its dial each needle is, in percent.
fn needles(tab: BrowserTab) -> List<Text> {
  (dials, marks) = (tab.bounding_boxes(css(".dial")), tab.bounding_boxes(css(".needle")))
  List.filled_by(
    dials.size,
    i => (100.0 * (middle(marks[i]) - dials[i].x).abs() / dials[i].width).to_fixed(0),
  )
}

fn is_inside(inner: BoundingBox, outer: BoundingBox) -> Bool {
  inner.x >= outer.x and inner.x + inner.width <= outer.x + outer.width
}

// A part's box may be narrower than what's written in it, so that's measured too.
fn expect_legible(tab: BrowserTab, width: Int) {
  panel = tab.bounding_box(css(".tuners"))
  expect is_inside(panel, BoundingBox { x: 0.0, y: 0.0, width: F64(width), height: 0.0 })
  expect tab.bounding_boxes(css(".dial")).all(dial => dial.width >= 40.0)
  expect not tab.overflows_horizontally(css(".tuners, .tuners li > :not(.dial)"))

  parts = tab.bounding_boxes(css(".tuners li > *"))
  expect parts.all(
    part => is_inside(part, panel) and parts.count(other => other.overlaps(part)) == 1
  )
  marks = tab.bounding_boxes(css(".needle"))
  expect marks.all(mark => is_inside(mark, panel) and parts.count(part => part.overlaps(mark)) == 1)
}

test "on a narrow phone, the dials tell sharp, flat and true apart" {
  set_time_limit(120s)
  is_verdict = each(true, false)
  tab = open_tab(if is_verdict { "/" } else { "/?truck=buns.1.COW.OCTAVE.MIDDLE" })
  if is_verdict {
    tab.set_frame_rate(4)
    for (word, note) in [("cow", "G3"), ("octave", "A3"), ("middle", "B3")] {
      spell(tab, word)
      tab.click(css(".tools button", showing: note))
    }

    tab.click("Start the truck")
    wait(9s)
  }

  for width in [280, 320, 360] {
    tab.resize(width, 800)
    expect tab.texts(css(".tuners li"))
      == ["G3 COW 917 cents sharp", "A3 OCTAVE 204 cents flat", "B3 MIDDLE dead on"]
    expect_legible(tab, width)
    expect needles(tab) == ["100", "0", "50"]
  }
}

test "a long word leaves room for its dial and its figure" {
  tab = open_tab("/?truck=buns.1.MOISTENED.bare.bare")
  tab.resize(280, 800)
  expect tab.texts(css(".tuners b")) == ["MOISTENED"]
  expect_legible(tab, 280)
}
