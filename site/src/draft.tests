fn typed(text: Str) -> Draft {
  var draft = Draft("", :medium, [])
  draft.set_typed(text)
  draft
}

test "a key adds to the end, changes the chosen step, or goes in before it" {
  var draft = typed(" g3  H3")
  draft.tap(:hold)
  expect draft.typed == "g3 H3 -"
  draft.choose(1)
  for step in [Step.rest, :note(:f_sharp3)] { draft.tap(step) }
  expect draft.typed == "g3 F♯3 -"
  draft.is_inserting = true
  for step in [Step.rest, :note(:a4)] { draft.tap(step) }
  expect draft.typed == "g3 . A4 F♯3 -" and draft.chosen == 3
}

test "removing takes the chosen step and those after it, and then works back from the end" {
  var draft = typed("D3 E3 F3 G3")
  draft.choose(2)
  for left in ["D3 E3 G3", "D3 E3", "D3", "", ""] {
    draft.remove()
    expect draft.typed == left
  }
}

type Move = choose(u8) | switch_mode | tap(Step) | remove | retype(List<Step>)

// The model keeps the steps on either side of the choice in two lists.
test "any run of moves leaves the steps that a plain model has" (moves: List<Move>) {
  var draft = typed(""), before = List<Step>(), after = List<Step>()
  for move in moves {
    match move {
      :choose(number) => {
        all = copy before + after
        at = number % (all.size + 1)
        draft.choose(at)
        before = all[..at]
        after = all[at..]
      }
      :switch_mode => draft.is_inserting = not draft.is_inserting
      :tap(step) => {
        if after.is_empty() or draft.is_inserting { before.push(step) } else { after[0] = step }
        draft.tap(step)
      }
      :remove => {
        if after.is_empty() { _ = before.pop() } else { _ = after.remove(0) }
        draft.remove()
      }
      :retype(steps) => {
        draft.set_typed(Draft("", :slow, steps).typed)
        before = steps
        after = []
      }
    }

    expect draft.steps() == before + after
  }
}
