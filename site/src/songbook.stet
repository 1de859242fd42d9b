// The menu of tunes, with the stars that each has earned.
import widgets/menus
import ./classics { Classic }
import ./game
import ./keys
import ./melody
import ./rating { Rating }

// The menu's button would keep the focus, and take the next word that's typed for a search.
fn pick(tune: Classic) {
  game.open_tune(tune)
  keys.focus_page()
}

pub view Songbook() {
  live current = game.entry

  <menus.Select class="songbook" aria-label="Tune" on.keydown={keys.press_letter(event)}>
    view label() {
      <span class="current">"{Int(@current) + 1}. {@current.title}"</span>
    }
    for tune in Classic.all {
      <menus.Option class="tune" selected={tune == @current} on.click={pick(tune)}>
        <span class="entry">
          <span class="title">"{Int(tune) + 1}. {tune.title}"</span>
          " "
          <small>"{melody.notes_in(tune.steps()).size} pipes"</small>
          <Rating stars={game.saved.value.job(tune).best}/>
        </span>
      </menus.Option>
    }
  </menus.Select>
}
