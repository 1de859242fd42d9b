import json
import test_tabs { BrowserTab, css, open_tab, wait }
import ./composition { Composition, Speed }
import ./folder { Folder }
import ./garage { Garage }
import ./links
import ./melody { Note, Step }
import ./organ { Organ }
import ./pitch
import ./puzzle { Puzzle }
import ./score { Score }
import ./speaker { Speaker }
import ./synth { Sound }
import ./tunes { Tune }

// Stands in for the loudspeaker, and writes down what it was asked to play.
pub data Listener { heard: List<Text> = [] }

pub Listener is Speaker {
  fn play(edit self, sound: Sound) {
    @heard.push(match sound {
      :clank(length) => "clank {length}"
      :thud => "thud"
      :weld(length) => "weld {length}"
      :cut => "cut"
      :toot(length) => "toot {length}"
      :truck(music) => "truck {opening(music)}"
      :birds(music) => "birds {opening(music)}"
    })
  }

  fn stop_tune(edit self) { @heard.push("stop") }
}

fn opening(music: Score) -> Text {
  music.toots[..min(3, music.toots.size)].map(toot => "{toot.length else 0}").join(" ")
}

pub fn spell(tab: BrowserTab, word: Str) {
  for letter in word.lower_ascii().chars { tab.press("{letter}") }
}

pub fn weld(tab: BrowserTab, pipes: [Str]) {
  for word in pipes {
    spell(tab, word)
    tab.press("enter")
  }
}

pub fn bench(tab: BrowserTab) -> Text { tab.texts(css(".laid-out .piece")).join("") }

pub fn reading(tab: BrowserTab) -> Text { tab.texts(css(".reading")).join("") }

pub fn cards(tab: BrowserTab) -> List<Text> { tab.texts(css(".stand .note")) }

pub fn pipes(tab: BrowserTab) -> List<Text> { tab.texts(css(".stand .word")) }

pub fn chosen_note(tab: BrowserTab) -> Text {
  tab.texts(css(".note[aria-pressed=true] b")).join("")
}

// The link that's on the clipboard, without its site.
pub fn copied_address(tab: BrowserTab) -> Text { "/?{(tab.copied() else "").cut('?').1 else ""}" }

pub fn pile(letter: Str) -> Text { css(".pile[data-letter={letter}]") }

// A note's place on a piano, going only by its pipe's frequency. Middle C is 60.
pub fn piano_key(note: Note) -> Int {
  (69.0 + 12.0 * (pitch.frequency(note.length) / 440.0).log2()).round().to_int_clamped(0, 127)
}

// Measures the pitch of 0.3 s of sound, by finding the shortest delay at which it repeats itself
// and then timing twenty such periods. It knows nothing of how the sound was made.
pub fn pitch_at(samples: [F32], start_ms: Int) -> F64 {
  heard = samples[start_ms * 24..(start_ms + 300) * 24]
  likeness = List.filled_by(300, delay => likeness_at(heard, delay))
  period = first_peak(likeness) else return 0.0
  around = List.filled_by(29, i => period * 20 - 14 + i)
  24_000.0 * 20.0 / F64(around.max_by(delay => likeness_at(heard, delay)) else 1)
}

fn first_peak(likeness: [F64]) -> Int? {
  for delay in 10..likeness.size - 1 {
    is_peak = likeness[delay] >= max(likeness[delay - 1], likeness[delay + 1])
    if is_peak and likeness[delay] > 0.7 * likeness[0] { return delay }
  }

  none
}

fn likeness_at(samples: [F32], delay: Int) -> F64 {
  var total = 0.0
  for i in 0..1200 { total += F64(samples[i] * samples[i + delay]) }
  total
}

pub fn open_tune(tab: BrowserTab, title: Str) {
  tab.click("Tune")
  tab.click(css("[role=option]", showing: title))
}

// A tuned organ for each tune, from its heap 999999, as the first version of the page wrote it in
// saves and links. These have to go on working.
pub const old_trucks: List<(Text, Text, Text)> = [
  ("buns", "Hot Cross Buns", "SPUR.DRAWN.SHEAR"),
  ("lamb", "Mary Had a Little Lamb", "RURAL.BOOTH.NUDGE.FOLK"),
  ("joy", "Ode to Joy", "SKETCH.OFTEN.MIDDLE.SCARF.BROAD"),
  ("fifth", "Beethoven's Fifth", "NOTICE.REDUCE.VILLA.RIGID.SIT"),
  ("star", "Twinkle, Twinkle, Little Star", "SQUID.PAINT.LEGEND.BECOME.OATH.BOIL"),
  ("grace", "Amazing Grace", "STUMBLE.COWBOY.RUBBER.TRAY.THICK.TUG"),
  ("jacques", "Frère Jacques", "SPRINT.YEAST.OFTEN.SKIP.LENT.SIT.FIRE"),
  ("birthday", "Happy Birthday", "RURAL.ATTACK.SONG.YANK.SIT.KIND.FOAM.CLAM"),
  ("king", "In the Hall of the Mountain King", "SWIM.KNOT.TUCK.GRAPE.GENIE.PIT.GOLD.HIP.ELK"),
]

// A whole organ with the list's widest word, and figures of four digits.
pub const widest_truck = "king.55.AH.COMMANDED.IS.SO.UP.US.AN.AT.IF"

// From the narrowest screen up, with both sides of each width at which the layout changes.
pub const screen_widths: List<Int> =
  List.filled_by(23, i => 280 + 10 * i) + [341, 481, 560, 561, 640, 641, 860, 861, 1000, 1001, 1280]

// Makes the truck in a link the tab's own, and plays it to the verdict.
pub fn play_to_verdict(tab: BrowserTab, link: Str) {
  organ = links.read(link) else panic("that link is damaged")
  :classic(tune) = organ.puzzle.tune else panic("that isn't one of the nine")
  var garage = Garage {}
  garage.park(tune, organ)
  tab.store(:unsent, "garage", json.encode(garage))
  tab.reload()
  tab.set_frame_rate(1)
  tab.click("Start the truck")
  wait(Duration.from_ms(score.of(organ).duration_ms + 100))
}

pub fn start_writing(tab: BrowserTab) { open_tune(tab, "Write a tune") }

pub fn write_tune(tab: BrowserTab, title: Str, typed: Str) {
  start_writing(tab)
  tab.type("Title", title)
  tab.type("Melody", typed)
  tab.click("Save")
}

// A tab with an own tune open, which is Steps, with LOCKET on G3.
pub fn open_saved_steps() -> BrowserTab {
  var garage = Garage {}, folder = Folder {}
  steps = composed("G3 A3 B3", title: "Steps")
  folder.save("steps", steps)
  folder.park("steps", Organ.rebuilt(Puzzle(:own(steps), 1), ["LOCKET"]))
  garage.open(:own("steps"))

  tab = open_tab("/")
  tab.store(:unsent, "garage", json.encode(garage))
  tab.store(:unsent, "tunes", json.encode(folder))
  tab.reload()
  tab
}

pub fn open_editor(tab: BrowserTab) { tab.click("Edit or delete this tune") }

pub fn edit_melody(tab: BrowserTab, typed: Str) {
  open_editor(tab)
  tab.type("Melody", typed)
  tab.click("Save")
}

pub fn delete_tune(tab: BrowserTab) {
  open_editor(tab)
  for button in ["Delete", "Delete it"] { tab.click(button) }
}

// The tunes in the menu after the nine.
pub fn own_titles(tab: BrowserTab) -> List<Text> {
  tab.click("Tune")
  titles = tab.texts(css(".tune .title"))
  tab.press("escape")
  titles[9..]
}

pub fn open_title(tab: BrowserTab) -> Text { tab.texts(css(".current")).join("") }

pub fn piles(tab: BrowserTab) -> List<Text> { tab.texts(css(".pile")) }

pub const haircut = "G3 - D3 D3 E3 - D3 - . . F#3 - G3 - - -"
pub const odd_title = "Mr. & Mrs. #1 <b>100%</b> 🎺"

pub fn composed(typed: Str, title: Str = "Haircut", speed: Speed = :medium) -> Composition {
  composition.from_typing(title, speed, typed) catch _ { panic("that tune can't be saved") }
}

// The answer to Haircut's first heap.
pub const haircut_pipes: List<Text> = ["TURTLE", "UPWARD", "EVERY", "POUND"]

pub fn own_tune(typed: Str) -> Tune { :own(composed(typed)) }

// The pipes of an organ that may be unfinished.
pub fn answer_without(puzzle: Puzzle, is_left_out: [Bool]) -> List<Text> {
  List.filled_by(puzzle.answer.size, i => if is_left_out[i] { "" } else { puzzle.answer[i] })
}

// Random values, from which comes a tune that can be saved. Few random melodies could be.
pub data Sketch { title: Text, speed: Speed, notes: [Note; 9], steps: List<Step> }

pub fn Sketch.composition(self) -> Composition {
  var notes = List<Note>(), steps = List<Step>()
  for note in @notes.map(note => note) + Note.all {
    if not notes.has(note) and notes.size < 3 + @steps.size % 7 { notes.push(note) }
  }

  for step in @steps[..min(@steps.size, 64 - notes.size)] {
    steps.push(match step {
      :note(note) => :note(notes[Int(note) % notes.size])
      :hold if (steps.last() else :rest) == :rest => :rest
      else => step
    })
  }

  for note in notes { steps.push(:note(note)) }
  typed = steps.map(step => step.label()).join(" ")
  composed(typed, title: "<{@title.first_bytes(28)}>", speed: @speed)
}

pub fn Sketch.tune(self) -> Tune { :own(@composition()) }
