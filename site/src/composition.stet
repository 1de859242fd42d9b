// A tune that a player has written, and the rules that it has to meet before it's saved.
import json { Json }
import unicode
import ./melody { Step, notes_in, step_named }

pub table Speed | label: Str | step_ms: Size {
  slow          | "Slow"     | 400
  medium        | "Medium"   | 300
  fast          | "Fast"     | 200
}

pub const longest_title = 30
pub const most_steps = 64
pub const fewest_notes = 3
pub const most_notes = 9

// However one comes to be, whether from a save or a link, it's a tune that Save would take.
pub type Composition {
  pub readonly title: Text,
  pub readonly speed: Speed,
  pub readonly steps: List<Step>,
}
  claim is_title(@title)
  claim dashes_hold_notes(@steps)
  claim @steps.size <= most_steps
  claim fewest_notes <= notes_in(@steps).size <= most_notes

pub Composition is Json

// A flag, or a letter with its accent, is one character.
fn is_title(text: Str) -> Bool {
  unicode.trim(text) == text and 1 <= unicode.grapheme_count(text) <= longest_title
}

fn dashes_hold_notes(steps: [Step]) -> Bool {
  every i, step in steps { step != :hold or (i > 0 and steps[i - 1] != :rest) }
}

pub type Refusal =
  | bad_title
  | unknown_step(Text)
  | stray_dash
  | too_many_steps(Int)
  | wrong_note_count(Int)

// What the editor says when Save refuses a draft.
pub fn Refusal.sentence(self) -> Text {
  match self {
    :bad_title => "Give it a title of up to {longest_title} characters."
    :unknown_step(word) => "\"{word}\" isn't a note from D3 to A4."
    :stray_dash => "A dash must hold a note."
    :too_many_steps(count) => "A tune has at most {most_steps} steps, and this has {count}."
    :wrong_note_count(count) =>
      "A tune needs {fewest_notes} to {most_notes} different notes, and this has {count}."
  }
}

pub fn Composition.new(title: Str, speed: Speed, steps: [Step]) -> Composition {
  spec note_count = notes_in(steps).size
  claim succeeds
    == (is_title(title) and dashes_hold_notes(steps) and steps.size <= 64 and 3 <= note_count <= 9)
  claim if succeeds {
    result.title == title and result.speed == speed and result.steps == steps
  }

  if not is_title(title) { fail Refusal.bad_title }
  if not dashes_hold_notes(steps) { fail Refusal.stray_dash }
  if steps.size > most_steps { fail Refusal.too_many_steps(steps.size) }
  count = notes_in(steps).size
  if not (fewest_notes <= count <= most_notes) { fail Refusal.wrong_note_count(count) }
  Composition { title, speed, steps }
}

// Reads a tune as it was typed, and fails with the first thing that's wrong.
pub fn from_typing(title: Str, speed: Speed, typed: Str) -> Composition {
  // What's saved is just what was written, a step for each word.
  claim if succeeds {
    result.title == unicode.trim(title) and result.speed == speed
  }

  claim if succeeds { result.steps.size == unicode.words(typed).size }
  claim if succeeds {
    every i, word in unicode.words(typed) { step_named(word) == result.steps[i] }
  }

  if not is_title(unicode.trim(title)) { fail Refusal.bad_title }
  var steps = List<Step>()
  for word in unicode.words(typed) {
    steps.push(step_named(word) else fail Refusal.unknown_step(word))
  }

  Composition(unicode.trim(title), speed, steps)
}
