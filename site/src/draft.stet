// A tune as it's being written, which may have anything wrong with it.
import unicode
import ./composition { Speed }
import ./melody { Step }

// The melody is kept as it was typed, so that a word which isn't a step is there to be mended.
pub type Draft {
  pub title: Text,
  pub speed: Speed,
  pub readonly typed: Text,
  // The step that the keys work on. Without one they add to the end.
  pub readonly chosen: Size? = none,
  // Whether a key goes in before the chosen step, and not in its place.
  pub is_inserting: Bool = false,
}

pub fn Draft.new(title: Str, speed: Speed, steps: [Step]) -> Draft {
  Draft { title, speed, typed: steps.map(step => step.label()).join(" ") }
}

pub fn Draft.words(self) -> List<Text> { unicode.words(@typed).map(word => "{word}") }

// A word that isn't a step keeps its place in time, as a rest.
pub fn Draft.steps(self) -> List<Step> { @words().map(word => melody.step_named(word) else :rest) }

pub fn Draft.set_typed(edit self, typed: Str) {
  @typed = typed
  @choose(@words().size)
}

// Chooses a step, or the end if there's none at that place.
pub fn Draft.choose(edit self, at: Size) {
  @chosen = if at < @words().size { at } else { none }
  if @chosen is none { @is_inserting = false }
}

// The same step stays chosen, so that one key after another can be tried in it, or put before it.
pub fn Draft.tap(edit self, step: Step) {
  var words = @words()
  match @chosen {
    none => words.push(step.label())
    some(at) if @is_inserting => {
      words.insert(at, step.label())
      @chosen = at + 1
    }
    some(at) => words[at] = step.label()
  }

  @typed = words.join(" ")
}

// Removes the chosen step and chooses the next, or else removes the last.
pub fn Draft.remove(edit self) {
  var words = @words()
  if words.is_empty() { return }
  at = @chosen else words.size - 1
  _ = words.remove(at)
  @typed = words.join(" ")
  @choose(at)
}
