// The sentences that the page builds from the organ's state.
import ./organ { Organ }
import ./pitch { Letter, word_length }
import ./words

// The lengths that are in tune on a stand, such as "88–92 cm".
pub fn window(organ: Organ, stand: Size) -> Text {
  (length, slack) = (organ.note(stand).length, organ.slack(stand))
  if slack == 0 { "{length} cm" } else { "{length - slack}–{length + slack} cm" }
}

// The same as an exact length and its allowed error, such as "90 ±2 cm".
pub fn target(organ: Organ, stand: Size) -> Text {
  (length, slack) = (organ.note(stand).length, organ.slack(stand))
  if slack == 0 { "{length} cm" } else { "{length} ±{slack} cm" }
}

// How a word would sound on a stand, such as "9 cm too short". Errors count from the exact length.
pub fn error(organ: Organ, word: Str, stand: Size) -> Text {
  distance = (word_length(word) - organ.note(stand).length).abs()
  match organ.tuning_of(word, stand) {
    :dead_on => "dead on"
    :close => "in tune"
    :sharp => "{distance} cm too short"
    :flat => "{distance} cm too long"
  }
}

pub fn bench_reading(organ: Organ, stand: Size) -> Text {
  note = organ.note(stand)
  if organ.bench.is_empty() {
    return "{note.label} needs a word that's {window(organ, stand)} long."
  }

  "{word_length(organ.bench)} cm is {error(organ, organ.bench, stand)} for {note.label}."
}

pub fn why_not_picked_up(organ: Organ, letter: Letter) -> Text {
  name = "{Char(letter)}"
  if organ.loose.has(letter) { return "The bench holds only {words.longest} pieces." }
  if not organ.puzzle.heap.bytes.has(letter) { return "There's no {name} in this heap." }
  pipe = organ.pipes.first_where(word => word.bytes.has(letter))
    else return "Every {name} is on the bench already."
  "There's no loose {name}. Cut up {pipe} to free one."
}

pub fn why_not_welded(bench: Str) -> Text {
  if bench.is_empty() { "Lay out a word first." } else { "{bench} isn't in the word list." }
}

// What the mechanic says about the job as it stands.
pub fn advice(organ: Organ) -> Text {
  match organ.stars() {
    0 => advice_while_building(organ)
    1 => "It'll play, but it's sour on {sour_notes(organ)}. Start the truck and hear for yourself."
    2 => "All in tune. Start the truck! For a third star, get every pipe to the exact centimeter."
    else => "Every pipe is dead on. Start the truck!"
  }
}

fn advice_while_building(organ: Organ) -> Text {
  missing = organ.pipes.count(word => word == "")
  if missing == organ.pipes.size {
    "Spell me a word for each note. Its pieces add up to one pipe, which should end on the green mark."
  } else {
    "{missing.with_noun("pipe", "pipes")} to go. If the heap runs thin, cut one up and its pieces come back."
  }
}

pub fn sour_notes(organ: Organ) -> Text {
  note_list(organ, organ.stands().filter(stand => not organ.is_in_tune(stand)))
}

// What a friend is told of an unfinished truck, whose `bare` stands have no pipe.
pub fn still_needed(organ: Organ, bare: [Size]) -> Text {
  if bare.size == organ.pipes.size { return "It has no pipes yet. Can you build it?" }
  "It still needs {if bare.size == 1 { "a pipe" } else { "pipes" }} for {note_list(organ, bare)}."
}

// The notes of some stands, such as "G3, A3 and B3".
pub fn note_list(organ: Organ, stands: [Size]) -> Text {
  labels = stands.map(stand => organ.note(stand).label)
  last = labels.last() else return ""
  if labels.size == 1 { last } else { "{labels[..labels.size - 1].join(", ")} and {last}" }
}

// How far a pipe is from its note, to the nearest hundredth of a semitone.
pub fn pitch_error(cents: F64) -> Text {
  if cents == 0.0 { return "dead on" }
  "{cents.abs().to_fixed(0)} cents {if cents > 0.0 { "sharp" } else { "flat" }}"
}

pub fn verdict(organ: Organ) -> Text {
  match organ.stars() {
    0 | 1 => "The birds have keeled over"
    2 => "That's a tune!"
    else => "Fit for a cathedral"
  }
}

pub fn verdict_detail(organ: Organ) -> Text {
  match organ.stars() {
    0 | 1 => "It was sour on {sour_notes(organ)}. This heap can play it in tune."
    2 => "Every pipe was in tune. This heap can play it dead on, too."
    else => "Every pipe was right to the centimeter."
  }
}
