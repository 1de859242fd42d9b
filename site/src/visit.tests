import sim
import test_tabs { BrowserTab, css, open_tab, role, wait }
import ./classics { Classic }
import ./puzzle { HeapNumber, Puzzle }
import ./speaker { Speaker }
import ./support/driving { laid_out, open_title, own_titles, pipes, spell, weld }
import ./support/listening { Listener }
import ./support/pinned { old_trucks }
import ./support/samples { composed, haircut, haircut_pipes, odd_title, solved }

with test_tabs, Speaker = Listener {}

test "a friend who opens the copied link gets the same truck, and none of its stars" {
  tab = open_tab("/")
  tab.set_frame_rate(4)
  weld(tab, ["octave", "suits", "model"])
  tab.click("Start the truck")
  wait(9s)
  tab.click("Copy a link for a friend")
  (_, query) = (tab.copied() else "").cut('?')
  expect query == "truck=buns.1.OCTAVE.SUITS.MODEL"

  friend = open_tab("/?{query else ""}", browser: "friend")
  friend.set_frame_rate(4)
  expect friend.texts(css(".tuners b")) == ["OCTAVE", "SUITS", "MODEL"]
  friend.click("Start the truck")
  wait(9s)
  spell(friend, "sun")
  friend.click("Go to my own truck")
  expect pipes(friend) == ["No pipe", "No pipe", "No pipe"] and laid_out(friend) == ""
  expect friend.count(role(:dialog)) == 0 and friend.stored(:unsent, "garage") is none
}

test "trying a friend's heap can be undone" {
  tab = open_tab("/")
  weld(tab, ["octave"])
  tab.visit("/?truck=buns.2.SPUR.FLUNG.MOVE")
  tab.click("Try the same heap")
  expect tab.is_visible("Heap no. 2") and pipes(tab) == ["No pipe", "No pipe", "No pipe"]
  expect tab.is_visible("Your pipes from heap no. 1 are kept under Other heaps.")
  tab.click("Undo")
  tab.reload()
  expect pipes(tab) == ["OCTAVE", "No pipe", "No pipe"]
}

test "one's own pipes outlast a try at a friend's heap" {
  tab = open_tab("/")
  weld(tab, ["octave", "twice", "middle"])
  for link in ["/?truck=buns.2.SPUR.FLUNG.MOVE", "/?truck=buns.1.COW.SUN.MODEL"] {
    tab.visit(link)
    tab.click("Try the same heap")
  }

  expect pipes(tab) == ["OCTAVE", "TWICE", "MIDDLE"]
}

test "trying the heap that one has already keeps one's pipes" {
  tab = open_tab("/")
  weld(tab, ["octave"])
  tab.visit("/?truck=buns.1.COW.SUN.MODEL")
  tab.click("Try the same heap")
  expect pipes(tab) == ["OCTAVE", "No pipe", "No pipe"]
}

fn odd_link(heap: HeapNumber = 1) -> Text {
  puzzle = Puzzle(:own(composed(haircut, title: odd_title)), heap)
  "/?truck={links.write(solved(puzzle))}"
}

test "a link to an own tune shows it, and adds nothing to the menu" {
  tab = open_tab(odd_link())
  expect tab.texts(css(".visit .title")) == [odd_title]
  expect tab.texts(css(".tuners b")) == haircut_pipes
  expect tab.name_of(css(".visit .rating")) == "3 of 3 stars"
  tab.click("Go to my own truck")
  expect own_titles(tab) == [] and tab.stored(:unsent, "tunes") is none
}

test "trying an own tune's heap adds the tune once, and keeps the work that's done on it" {
  tab = open_tab(odd_link())
  tab.click("Try the same heap")
  expect open_title(tab) == "10. {odd_title}" and pipes(tab).all(word => word == "No pipe")
  weld(tab, ["turtle"])
  tab.reload()
  expect open_title(tab) == "10. {odd_title}" and pipes(tab)[0] == "TURTLE"

  tab.visit(odd_link(heap: 7))
  tab.click("Try the same heap")
  expect tab.is_visible("Heap no. 7") and own_titles(tab) == ["10. {odd_title}"]
  tab.visit(odd_link())
  tab.click("Try the same heap")
  expect pipes(tab) == ["TURTLE", "No pipe", "No pipe", "No pipe"]
}

test "an unfinished truck has its pipes, and a calm sentence in place of the stars" {
  (link, readings, sentence) = each<(Text, List<Text>, Text)>(
    ("OCTAVE.bare.bare", ["G3 OCTAVE dead on"], "It still needs pipes for A3 and B3."),
    ("bare.COW.bare", ["A3 COW 713 cents sharp"], "It still needs pipes for G3 and B3."),
    (
      "bare.TWICE.MIDDLE",
      ["A3 TWICE dead on", "B3 MIDDLE dead on"],
      "It still needs a pipe for G3.",
    ),
  )
  tab = open_tab("/?truck=buns.1.{link}")
  expect tab.texts(css(".tuners li")) == readings and tab.texts(css(".unfinished")) == [sentence]
  expect tab.count(css(".rating")) == 0 and not says_damaged(tab)
  expect tab.has_text(css(".suggestion"), "Start the truck to hear it.")
}

test "a truck with no pipes yet suggests the birds, and can still be started" {
  tab = open_tab("/?truck=buns.1.bare.bare.bare")
  expect tab.texts(css(".unfinished")) == ["It has no pipes yet. Can you build it?"]
  expect tab.count(css(".rating, .tuners")) == 0 and not says_damaged(tab)
  expect tab.has_text(css(".suggestion"), "“Hear the tune”, and the birds will whistle it.")
  expect not tab.has_text(css(".visit"), "Start the truck")
  tab.click("Hear the tune")
  expect Speaker.heard.last() == "birds 71 80 90"
  tab.click("Start the truck")
  expect Speaker.heard.last() == "truck 0 0 0"
}

const own_truck_notice = "That link is damaged, so this is your own truck."

fn says_damaged(tab: BrowserTab) -> Bool { tab.has_text(css("body"), "damaged") }

test "a link with no such tune or heap opens one's own truck, and says why" {
  tab = open_tab("/")
  weld(tab, ["octave"])
  tab.visit("/?truck{each("=bun", "=polka", "=buns.0.OCTAVE.TWICE.MIDDLE", "=", "", "=%FF%")}")
  expect tab.is_visible(own_truck_notice) and pipes(tab) == ["OCTAVE", "No pipe", "No pipe"]
  weld(tab, ["twice"])
  tab.visit(each("/", "/?trucks=bun"))
  expect not says_damaged(tab) and pipes(tab) == ["OCTAVE", "TWICE", "No pipe"]
}

test "a link that has lost pipes names their notes, and shows no stars" {
  (link, words, notes) = each(
    ("buns.1.OCTAVE.TWICE.MIDDL", "OCTAVE TWICE", "B3"),
    ("buns.1.OCTAVE.OCTAVE.MIDDLE", "OCTAVE MIDDLE", "A3"),
    ("buns.1.OCTAVE", "OCTAVE", "A3 and B3"),
    ("buns.1", "", "G3, A3 and B3"),
    ("buns.1.OCTAVE.TWICE.", "OCTAVE TWICE", "B3"),
    ("buns.1.OCTAVE..MIDDLE", "OCTAVE MIDDLE", "A3"),
    ("buns.1.OCTAVE.bare.MIDDL", "OCTAVE", "A3 and B3"),
    ("buns.1.bare.bare.bar", "", "G3, A3 and B3"),
  )
  tab = open_tab("/?truck={link}")
  expect tab.is_visible("This link is damaged. It has no pipe for {notes}.")
  expect tab.texts(css(".tuners b")).join(" ") == words and tab.count(css(".rating")) == 0
  expect not tab.is_visible(own_truck_notice) and tab.count(css(".unfinished")) == 0
}

test "a damaged truck plays, its sentence stays, and both ways out work" {
  tab = open_tab("/")
  tab.set_frame_rate(4)
  weld(tab, ["cow"])
  tab.visit("/?truck=buns.1.OCTAVE.TWICE.MIDDL")
  tab.click("Start the truck")
  expect Speaker.heard.last() == "truck 0 80 90"
  wait(1m)
  expect tab.is_visible("This link is damaged. It has no pipe for B3.")
  tab.click(each("Try the same heap", "Go to my own truck"))
  expect not says_damaged(tab) and pipes(tab) == ["COW", "No pipe", "No pipe"]
}

test "a link with a pipe for every note has its stars, and no notice" {
  (last, stars) = each(("MIDDLE", 3), ("MIDDLE.", 3), ("MIDDLE.SUN.7", 3), ("MID", 1))
  tab = open_tab("/?truck=buns.1.OCTAVE.TWICE.{last}")
  expect tab.name_of(css(".visit .rating")) == "{stars} of 3 stars" and not says_damaged(tab)
}

// links.tests cuts it at every place, which would be slow here.
test "an own tune's link that's cut short says so, and never shows another title" {
  link = odd_link()
  (name, _) = link.cut('.')
  tab = open_tab(link[..each(11, 30, name.size - 8, name.size + 1, name.size + 2, link.size - 1)])
  expect says_damaged(tab)
  expect tab.is_visible(own_truck_notice) or tab.texts(css(".visit .title")) == [odd_title]
}

test "an old link to any tune still opens its truck, with every pipe dead on" {
  (name, title, words) = each(old_trucks)
  tab = open_tab("/?truck={name}.999999.{words}")
  expect tab.texts(css(".visit .title")) == [title]
  expect tab.texts(css(".tuners b")).join(".") == words
  expect tab.name_of(css(".visit .rating")) == "3 of 3 stars"
}

type Mishap = intact | cut_short | lost_byte | doubled_byte | new_byte(u8)

fn after_mishap(link: Str, mishap: Mishap, at: Size) -> Text {
  strays = "AEST.1e-"
  match mishap {
    :intact => link
    :cut_short => link[..at]
    :lost_byte => link[..at] + link[at + 1..]
    :doubled_byte => link[..at + 1] + link[at..]
    :new_byte(stray) => "{link[..at]}{Char(strays[stray % 8])}{link[at + 1..]}"
  }
}

test "a link is called damaged just when it lacks a pipe, and never changes one's own" (
  tune: Classic,
  number: HeapNumber,
  mishap: Mishap,
) {
  tab = open_tab("/")
  weld(tab, ["so", "on", "us"])
  own_save = tab.stored(:unsent, "garage")
  puzzle = Puzzle(:classic(tune), number)
  link = links.write(solved(puzzle))
  tab.visit("/?truck={after_mishap(link, mishap, Sim.below(link.size))}")

  is_own_truck = tab.count(css(".visit")) == 0
  piped = tab.texts(css(".tuners li > :first-child"))
  bare = tab.texts(css(".mount .label")).filter(note => not piped.has(note))
  expect tab.is_visible(own_truck_notice) == is_own_truck
  expect says_damaged(tab) == (is_own_truck or not bare.is_empty())
  if not is_own_truck {
    (_, named) = tab.texts(css(".visit p")).join("").cut_text("It has no pipe for ")
    expect (named else "").cut('.').0.replace(" and ", ", ") == bare.join(", ")
    expect tab.count(css(".rating")) == if bare.is_empty() { 1 } else { 0 }
  }

  if mishap == :intact { expect not says_damaged(tab) }
  expect own_save is not none and tab.stored(:unsent, "garage") == own_save
}
