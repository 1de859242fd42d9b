// The menu of tunes, with the stars that each has earned.
import widgets/menus
import ./game
import ./keys
import ./rating { Rating }
import ./tunes { Tune }

// The menu's button would keep the focus, and take the next word that's typed for a search.
fn pick(tune: Tune) {
  game.open_tune(tune)
  keys.focus_page()
}

pub view Songbook() {
  live current = game.organ.puzzle.tune

  <menus.Select class="songbook" aria-label="Tune" on.keydown={keys.press_letter(event)}>
    view label() {
      <span class="current">"{Int(@current) + 1}. {@current.title}"</span>
    }
    for tune in Tune.all {
      <menus.Option class="tune" selected={tune == @current} on.click={pick(tune)}>
        <span class="entry">
          <span class="title">"{Int(tune) + 1}. {tune.title}"</span>
          " "
          <small>"{tune.notes().size} pipes"</small>
          <Rating stars={game.saved.value.job(tune).best}/>
        </span>
      </menus.Option>
    }
  </menus.Select>
}
