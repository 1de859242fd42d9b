// A friend's truck, which has come in a link. Hearing it doesn't touch the player's own work.
import icons { Icon }
import router
import widgets/toasts
import ./game
import ./keys
import ./links
import ./organ { Organ }
import ./rating { Rating }
import ./repertoire
import ./show
import ./tuners { Tuners }
import ./wording

live truck_query = router.query("truck")
pub live visitor = links.read(@truck_query else "")

task explain_missing_truck {
  run while @truck_query is not none and @visitor is none

  toasts.show("That link is damaged, so this is your own truck.", kind: :warning, duration: 10s)
}

pub view Visit(organ: Organ) {
  live bare = organ.bare_stands()
  live has_pipes = @bare.size < organ.pipes.size
  live is_damaged = links.is_damaged(@truck_query else "")

  <section class="visit">
    <p class="muted">"A friend's truck has pulled in, to play"</p>
    <h2 class="title">{organ.puzzle.tune.title()}</h2>
    if @is_damaged {
      <p class="damage">
        "This link is damaged. It has no pipe for {wording.note_list(organ, @bare)}."
      </p>
    } else if @bare.is_empty() {
      <div class="stars"><Rating stars={organ.stars()}/></div>
    } else {
      <p class="unfinished">{wording.still_needed(organ, @bare)}</p>
    }
    <p class="suggestion">
      "Each pipe is a word, welded from lettered scrap. "
      if @has_pipes or @is_damaged {
        "Start the truck to hear it."
      } else {
        "Press " <Icon name={icons.bird}/> "“Hear the tune”, and the birds will whistle it."
      }
    </p>
    if @has_pipes { <Tuners organ={organ}/> }
    <div class="choices">
      <button on.click={try_heap(organ)}>"Try the same heap"</button>
      <button class="ghost" on.click={leave()}>"Go to my own truck"</button>
    </div>
  </section>
}

fn try_heap(organ: Organ) {
  repertoire.accept(organ.puzzle.tune)
  game.take_heap(organ.puzzle.number)
  leave()
}

fn leave() {
  show.stop()
  show.close_verdict()
  router.replace("?")
  keys.focus_page()
}
