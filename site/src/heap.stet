// The loose pieces, in a pile for each letter.
import icons { Icon }
import widgets/menus
import ./game
import ./keys
import ./metal
import ./pitch { Letter, piece_length, word_length }
import ./puzzle { HeapNumber, pieces_in }

pub view Heap() {
  // A pile keeps its place when it runs out, so that the others don't move under the pointer.
  live letters =
    Set.of(game.organ.puzzle.heap.bytes).keys().sorted().filter_map(byte => Letter.of(byte))

  <section class="heap" aria-label="The heap">
    <header>
      <h2>"Heap no. {game.organ.puzzle.number}"</h2>
      <p class="heap-count">"{game.organ.loose.size} loose"</p>
      <button class="ghost small" disabled={not game.can_undo} on.click={game.undo_last()}>
        <Icon name={icons.undo_2}/>
        "Undo"
      </button>
      <button
        class="ghost small"
        data-tip="Start this tune again with other pieces"
        on.click={game.next_heap()}
      >
        <Icon name={icons.refresh_cw}/>
        "New heap"
      </button>
    </header>
    <div class="piles">
      for letter in @letters { <Pile letter={letter}/> }
    </div>
    if not game.job.shelf.is_empty() { <OtherHeaps/> }
  </section>
}

// The way back to the pipes that were left in the tune's other heaps.
view OtherHeaps() {
  fn pick(heap: HeapNumber) {
    game.take_heap(heap)
    keys.focus_page()
  }

  // A click in the workshop would otherwise take the focus from the open menu.
  <div role="presentation" on.click={event.stop_propagation()}>
    <menus.Menu class="ghost small">
      view label() { "Other heaps" }
      for heap in game.job.shelved_heaps() {
        <menus.MenuItem on.click={pick(heap)}>"Back to heap no. {heap}"</menus.MenuItem>
      }
    </menus.Menu>
  </div>
}

view Pile(letter: Letter) {
  live count = pieces_in(game.organ.loose, letter)
  live length = piece_length(letter)
  live would_fit =
    @count > 0 and game.organ.tuning_of("{game.organ.bench}{Char(letter)}", game.stand).is_in_tune

  <button
    class="pile metal-{metal.of(letter).name}"
    class.fits={@would_fit}
    class.spent={@count == 0}
    style.--length={@length}
    style.--tilt="{Int(letter) * 7 % 9 - 4}deg"
    aria-label="{Char(letter)}, {@length} cm, {@count} loose"
    data-letter="{Char(letter)}"
    on.click={game.pick_up(letter)}
  >
    <span class="scrap">
      for depth in reverse 1..min(@count, 4) {
        <span class="piece behind" style.--depth={depth}></span>
      }
      <span class="piece">"{Char(letter)}"</span>
    </span>
    <span class="tag">
      "{@length}"
      if @count > 1 { <b>" ×{@count}"</b> }
    </span>
  </button>
}
