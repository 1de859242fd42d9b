// A card for each note of the tune, which says what pipe it needs and what pipe it has.
import icons { Icon }
import ./game
import ./pitch { word_length }
import ./wording

pub view Stands() {
  // On a narrow screen the cards are in a row that scrolls, as stands.css has it.
  task keep_chosen_card_in_view {
    restart on game.stand, game.organ.puzzle

    loop {
      await next_draw()
      if Window.matches_media("(max-width: 860px)") {
        Window.scroll_into_view("stand-{game.stand}")
      }

      await wait_for_new_width()
    }
  }

  <ul class="stands" aria-label="The notes">
    for stand in game.organ.stands() { <Stand stand={stand}/> }
  </ul>
}

// The height is left out, since a phone's changes whenever its address bar slides away.
fn wait_for_new_width() {
  width = Window.size().0
  while Window.size().0 == width { await Window.wait_for(["resize"]) }
}

view Stand(stand: Size) {
  live word = game.organ.pipes.get(stand) else ""

  <li id="stand-{stand}" class="stand tuning-{game.organ.tuning(stand)?.name else "none"}">
    <button class="note" aria-pressed={stand == game.stand} on.click={game.choose(stand)}>
      <span class="wanted">
        <b>{game.organ.note(stand).label}</b>
        " "
        <span>{wording.target(game.organ, stand)}</span>
      </span>
      " "
      if @word.is_empty() {
        <span class="word missing">"No pipe"</span>
      } else {
        <span><span class="word">{@word}</span>" "<small>{word_length(@word)}</small></span>
        " "
        <span class="error">{wording.error(game.organ, @word, stand)}</span>
      }
    </button>
    if not @word.is_empty() {
      <button
        class="cut ghost icon small"
        aria-label="Cut up {@word} on {game.organ.note(stand).label}"
        data-tip="Cut it up"
        on.click={game.cut_up(stand)}
      >
        <Icon name={icons.scissors}/>
      </button>
    }
  </li>
}
