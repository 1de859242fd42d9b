// The bench, where pieces are laid along a ruler and welded.
import icons { Icon }
import ./game
import ./metal
import ./pitch { piece_length, word_length }
import ./wording

pub view Bench() {
  <section class="bench" aria-label="The bench">
    <header>
      <h2>"The bench"</h2>
      if game.is_word {
        <p class="spelling listed"><Icon name={icons.check}/>"That's a word"</p>
      } else if not game.organ.bench.is_empty() {
        <p class="spelling">"Not a word yet"</p>
      }
    </header>
    <Ruler/>
    <Reading/>
    <Tools/>
  </section>
}

view Ruler() {
  // The ruler grows if the pieces would run off its end.
  live span = max(Int(game.organ.note(0).length) + 15, word_length(game.organ.bench) + 5)

  <div class="ruler" style.--span={@span}>
    for stand in game.organ.stands() { <Mark stand={stand}/> }
    <div class="laid-out">
      for at, letter in game.organ.bench.bytes key at {
        <button
          class="piece metal-{metal.of(letter).name}"
          style.--length={piece_length(letter)}
          aria-label="Put back piece {at + 1}, {Char(letter)}"
          on.click={game.put_back(at)}
        >
          "{Char(letter)}"
        </button>
      }
      if game.organ.bench.is_empty() { <span class="prompt">"Type, or tap pieces"</span> }
    </div>
    <div class="scale" aria-hidden="true">
      for length in 20..@span - 3 by 20 { <span style.--at={length}>"{length}"</span> }
    </div>
  </div>
}

// The stretch of the ruler where a pipe has to end, to be in tune on a stand.
view Mark(stand: Size) {
  <div
    class="mark"
    class.chosen={stand == game.best_stand}
    class.done={game.organ.is_in_tune(stand)}
    style.--at={game.organ.note(stand).length}
    style.--slack={game.organ.slack(stand)}
    aria-hidden="true"
  >
    if stand == game.best_stand { <span>{game.organ.note(stand).label}</span> }
  </div>
}

view Reading() {
  live is_in_tune = game.organ.tuning_of(game.organ.bench, game.best_stand).is_in_tune

  <p class="reading" class.good={@is_in_tune} class.refused={game.refusal != ""} role="status">
    if game.refusal != "" {
      {game.refusal}
    } else {
      {wording.bench_reading(game.organ, game.best_stand)}
    }
  </p>
}

view Tools() {
  live is_empty = game.organ.bench.is_empty()

  <div class="tools">
    <button class="primary" disabled={not game.is_word} on.click={game.weld(game.best_stand)}>
      <Icon name={icons.flame}/>
      "Weld onto {game.organ.note(game.best_stand).label}"
    </button>
    if game.best_stand != game.stand {
      <button class="ghost" on.click={game.weld(game.stand)}>
        "{game.organ.note(game.stand).label} anyway"
      </button>
    }
    <button
      class="icon end"
      aria-label="Put back the last piece"
      data-tip="Put back the last piece"
      data-tip-keys="Backspace"
      disabled={@is_empty}
      on.click={game.put_back_last()}
    >
      <Icon name={icons.delete}/>
    </button>
    <button
      class="icon"
      aria-label="Clear the bench"
      data-tip="Clear the bench"
      data-tip-keys="Esc"
      disabled={@is_empty}
      on.click={game.clear_bench()}
    >
      <Icon name={icons.x}/>
    </button>
  </div>
}
