// The menu of tunes, with the stars that each has earned.
import icons { Icon }
import widgets/menus
import ./editor
import ./entry { Entry }
import ./game
import ./keys
import ./rating { Rating }

// The menu's button would keep the focus, and take the next word that's typed for a search.
fn pick(entry: Entry) {
  game.open_tune(entry)
  keys.focus_page()
}

pub view Songbook() {
  <menus.Select
    class="songbook"
    class.editable={game.entry is :own(_)}
    aria-label="Tune"
    on.keydown={keys.press_letter(event)}
  >
    view label() {
      at = game.saves.entries.find(game.entry) else return
      <span class="current">"{at + 1}. {game.organ.puzzle.tune.title()}"</span>
    }
    for at, entry in game.saves.entries key entry {
      kept = game.saves.kept(entry)
      <menus.Option class="tune" selected={entry == game.entry} on.click={pick(entry)}>
        <span class="entry">
          <span class="title">"{at + 1}. {kept.tune.title()}"</span>
          " "
          <small>"{kept.tune.notes().size} pipes"</small>
          <Rating stars={kept.job.best}/>
        </span>
      </menus.Option>
    }
    <menus.Option class="write" selected={false} on.click={editor.start_new()}>
      <Icon name={icons.plus}/>
      "Write a tune"
    </menus.Option>
  </menus.Select>
  if game.entry is :own(_) {
    <button
      class="ghost icon edit"
      aria-label="Edit or delete this tune"
      data-tip="Edit or delete this tune"
      on.click={editor.start_editing()}
    >
      <Icon name={icons.pencil}/>
    </button>
  }
}
