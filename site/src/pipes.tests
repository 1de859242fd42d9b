import test_tabs { css, open_tab }
import ./speaker { Speaker }
import ./support/driving { reading, spell, weld }
import ./support/listening { Listener }

with test_tabs, Speaker = Listener {}

test "each pipe is drawn to scale against its mark, with its word from the top down" {
  tab = open_tab("/")
  weld(tab, ["octave", "cow"])
  expect tab.texts(css(".pipe text")).join("") == "OCTAVECOW"

  outlines = tab.bounding_boxes(css(".outline"))
  walls = tab.bounding_boxes(css(".pipe .wall"))
  floor = outlines[0].y + outlines[0].height
  centimeter = (outlines[0].y - outlines[1].y).abs() / 10.0
  expect (walls[0].y - outlines[0].y).abs() < 1.5                        // OCTAVE is dead on.
  expect ((walls[6].y - outlines[1].y) / centimeter - 27.0).abs() < 0.5  // COW is 53 cm, of 80.
  expect (walls[8].y + walls[8].height - floor).abs() < 1.5

  // A3's green mark reaches half a centimeter past 78 and 82 cm, as it does on the ruler.
  band = tab.bounding_boxes(css(".band"))[1]
  expect ((floor - band.y) / centimeter - 82.5).abs() < 0.5
  expect (band.height / centimeter - 5.0).abs() < 0.2
}

test "the bench's pieces are tried on the chosen stand, which a click on the truck changes" {
  tab = open_tab("/")
  spell(tab, "co")
  tab.click(css(".mount .label", text: "B3"))
  expect tab.texts(css(".chosen text")) == ["C", "O", "B3"]
  expect reading(tab) == "26 cm is 45 cm too short for B3."
}
