// What the mechanic has to say, and the button that asks her for a hint.
import icons { Icon }
import ./game
import ./hints { Hint }
import ./scenery
import ./wording

pub view Advice() {
  <section class="advice" aria-label="The mechanic">
    <svg class="portrait" viewBox="-25 -137 50 50" aria-hidden="true"><scenery.Figure/></svg>
    <p class="speech" aria-live="polite">
      if game.hint is some(hint) { <Clue hint={hint}/> } else { {wording.advice(game.organ)} }
    </p>
    <button disabled={not game.can_hint} on.click={game.ask_for_hint()}>
      <Icon name={icons.lightbulb}/>
      if game.is_hint_for_stand { "More" } else { "Hint" }
    </button>
  </section>
}

view Clue(hint: Hint) {
  "For {game.organ.note(hint.stand).label}, try "
  <b class="clue">{hint.clue()}</b>
  if hint.obstacle(game.organ) is some(word) { " but cut up {word} first." }
}
