// Saving in the editor, while another tab works on the same tune.
import test_tabs { BrowserTab, css, open_tab }
import ../composition { Composition }
import ../folder { Consent, OwnTune }
import ../organ { Organ }
import ../puzzle { Puzzle }
import ../speaker { Speaker }
import ../support/driving {
  delete_tune, open_editor, open_title, own_titles, pipes, question, weld, well_into_haircut,
  write_tune,
}
import ../support/listening { Listener }
import ../support/planting { open_saved_steps, planted_id, store_folder, stored_folder }
import ../support/samples { composed, haircut, solved }

with test_tabs, Speaker = Listener {}

const replace_it = "Another tab has changed this tune. Replace it?"
const start_again = "Start this tune again?"
const no_pipes: List<Text> = ["No pipe", "No pipe", "No pipe"]

fn open_steps_twice() -> (BrowserTab, BrowserTab) {
  first = open_tab("/")
  write_tune(first, "Steps", "G3 A3 B3")
  (first, open_tab("/"))
}

fn save_with(tab: BrowserTab, field: Str, typed: Str) {
  tab.type(field, typed)
  tab.click("Save")
}

// The tune that's open, as its editor shows it.
fn title_and_melody(tab: BrowserTab) -> (Text, Text) {
  open_editor(tab)
  shown = (tab.value("Title"), tab.value("Melody"))
  tab.click("Cancel")
  shown
}

test "Save asks before it replaces another tab's melody, and asks again after a no" {
  (first, second) = open_steps_twice()
  weld(first, ["locket"])
  for tab in [first, second] { open_editor(tab) }
  save_with(first, "Melody", "G3 A3 B3 A3 G3 - - -")
  save_with(second, "Title", "Stairs")
  expect question(second) == replace_it
  if each(true, false) { second.click("Keep writing") } else { second.press("escape") }
  expect second.value("Title") == "Stairs" and second.value("Melody") == "G3 A3 B3"
  expect title_and_melody(first) == ("Steps", "G3 A3 B3 A3 G3 - - -")

  second.click("Save")
  expect question(second) == replace_it
  second.click("Replace it")
  for tab in [first, second] {
    expect title_and_melody(tab) == ("Stairs", "G3 A3 B3") and pipes(tab)[0] == "LOCKET"
  }
}

test "Save doesn't ask about another tab's pipes and heaps, or an edit that's the same as its own" {
  (first, second) = open_steps_twice()
  open_editor(second)
  weld(first, ["locket"])
  first.click("New heap")
  save_with(second, "Title", "Stairs")
  expect question(second) == "" and open_title(second) == "10. Stairs"
  for button in ["Other heaps", "Back to heap no. 1"] { second.click(button) }
  expect pipes(second)[0] == "LOCKET"

  for tab in [first, second] { open_editor(tab) }
  for tab in [first, second] {
    for button in ["Fast", "Save"] { tab.click(button) }
    expect question(tab) == "" and open_title(tab) == "10. Stairs"
  }
}

test "Save asks about both another tab's edit and its pipes, before anything changes" {
  (first, second) = open_steps_twice()
  for tab in [first, second] { open_editor(tab) }
  save_with(first, "Melody", "G3 A3 C4")
  weld(first, ["so"])
  second.type("Title", "Stairs")

  for yeses in 0..=2 {
    second.click("Save")
    for i, (asked, yes) in [(replace_it, "Replace it"), (start_again, "Start again")] {
      if i > yeses { break }
      expect question(second) == asked
      expect title_and_melody(first) == ("Steps", "G3 A3 C4") and pipes(first)[0] == "SO"
      second.click(if i < yeses { yes } else { "Keep writing" })
    }
  }

  for tab in [first, second] {
    expect title_and_melody(tab) == ("Stairs", "G3 A3 B3")
    expect tab.is_visible("Heap no. 1") and pipes(tab) == no_pipes
  }
}

test "an edit asks about a pipe that another tab has welded meanwhile" {
  first = open_tab("/")
  write_tune(first, "Haircut", haircut)
  open_editor(first)
  first.type("Melody", "G3 A3 B3")
  weld(open_tab("/"), ["turtle"])
  first.click("Save")
  expect question(first) == start_again
}

test "a draft outlasts another tab's deleting its tune, and Save adds it again" {
  (first, second) = (well_into_haircut(), open_tab("/"))
  open_editor(first)
  first.type("Title", "Two Bits")
  delete_tune(second)
  first.click("Save")
  expect own_titles(second) == ["10. Two Bits"] and pipes(first)[0] == "No pipe"
}

fn saved_tune(tab: BrowserTab) -> OwnTune? { stored_folder(tab).tunes.get(planted_id) }

fn melody_of(tune: Composition) -> Text { tune.steps.map(step => step.label()).join(" ") }

type Edit = nothing | title | speed | order | notes

fn edited(tune: Composition, change: Edit) -> Composition {
  typed = match change {
    :order => "B3 {melody_of(tune)}"
    :notes => "{melody_of(tune)} C4"
    else => melody_of(tune)
  }

  composed(
    typed,
    title: if change == :title { "{tune.title}!" } else { tune.title },
    speed: if change == :speed { :fast } else { tune.speed },
  )
}

type OtherSave = save(Edit) | weld | new_heap | delete

const other_saves: List<OtherSave> =
  Edit.all.map(change => OtherSave.save(change)) + [:weld, :new_heap, :delete]

// Stores what another tab would, which is much quicker than clicking through one.
fn do_elsewhere(tab: BrowserTab, other_save: OtherSave, is_heard: Bool = true) {
  var folder = stored_folder(tab)
  tune = saved_tune(tab) else return
  puzzle = tune.kept().organ().puzzle
  match other_save {
    :save(change) => {
      consent = Consent { tune: tune.composition, may_lose_work: true }
      folder.save_edit(planted_id, edited(tune.composition, change), consent)
    }
    :weld => folder.park(planted_id, solved(puzzle))
    :new_heap => folder.park(planted_id, Organ(Puzzle(puzzle.tune, tune.job.fresh_heap())))
    :delete => folder.delete(planted_id)
  }

  store_folder(tab, folder, is_heard: is_heard)
}

// A question can stay open for as long as one likes, so the other tab works during one too.
test "whatever another tab does, Save replaces only what was opened or asked about" {
  set_time_limit(120s)
  tab = open_saved_steps()
  opened = stored_folder(tab).tunes[planted_id].composition
  draft = edited(opened, each(Edit.all))
  open_editor(tab)
  if draft.title != opened.title { tab.type("Title", draft.title) }
  if draft.speed != opened.speed { tab.click(draft.speed.label) }
  if draft.steps != opened.steps { tab.type("Melody", melody_of(draft)) }
  do_elsewhere(tab, each(other_saves))

  var replaced = saved_tune(tab), asked_about = List<Composition>(), was_warned = false
  tab.click("Save")
  for turn in 0..3 {
    if question(tab) == "" { break }
    expect saved_tune(tab) == replaced
    is_warning = question(tab) == start_again
    if is_warning { was_warned = true } else { asked_about.push(replaced?.composition else draft) }
    if turn == 0 { do_elsewhere(tab, each(other_saves)) }
    replaced = saved_tune(tab)
    tab.click(if is_warning { "Start again" } else { "Replace it" })
  }

  now = saved_tune(tab) else panic("the draft wasn't saved")
  expect question(tab) == "" and now.composition == draft
  expect not asked_about.has(opened) and not asked_about.has(draft)
  if replaced is some(was) {
    expect was.composition == opened or was.composition == draft or asked_about.has(was.composition)
    expect was_warned or now.job == was.job or not was.job.has_work()
  }
}

test "Save asks about an edit that this tab hasn't heard of, as when it was frozen" {
  tab = open_saved_steps()
  open_editor(tab)
  do_elsewhere(tab, :save(:order), is_heard: false)
  theirs = stored_folder(tab)
  save_with(tab, "Title", "Stairs")
  expect question(tab) == replace_it and stored_folder(tab) == theirs
  if each(true, false) {
    tab.click("Replace it")
    expect title_and_melody(tab) == ("Stairs", "G3 A3 B3")
  } else {
    for button in ["Keep writing", "Cancel"] { tab.click(button) }
    expect title_and_melody(tab) == ("Steps", "B3 G3 A3 B3")
  }
}

test "Save doesn't ask about another tab's edit that has been changed back" {
  (first, second) = open_steps_twice()
  open_editor(second)
  for title in ["Stairs", "Steps"] {
    open_editor(first)
    save_with(first, "Title", title)
  }

  for button in ["Fast", "Save"] { second.click(button) }
  for tab in [first, second] {
    expect question(tab) == "" and open_title(tab) == "10. Steps"
    open_editor(tab)
    expect tab.texts(css(".fields [aria-pressed=true]")) == ["Fast"]
  }
}
