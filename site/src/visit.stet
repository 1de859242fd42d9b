// A friend's truck, which has come in a link. Hearing it doesn't touch the player's own work.
import router
import ./game
import ./keys
import ./links
import ./organ { Organ }
import ./rating { Rating }
import ./show
import ./tuners { Tuners }

pub live visitor = links.read(router.query("truck") else "")

pub view Visit(organ: Organ) {
  <section class="visit">
    <p class="muted">"A friend's truck has pulled in, to play"</p>
    <h2 class="title">{organ.puzzle.tune.title}</h2>
    <div class="stars"><Rating stars={organ.stars()}/></div>
    <p>"Each pipe is a word, welded from lettered scrap. Start the truck to hear it."</p>
    <Tuners organ={organ}/>
    <div class="choices">
      <button on.click={try_heap(organ)}>"Try the same heap"</button>
      <button class="ghost" on.click={leave()}>"Go to my own truck"</button>
    </div>
  </section>
}

fn try_heap(organ: Organ) {
  game.open_tune(organ.puzzle.tune)
  game.take_heap(organ.puzzle.number)
  leave()
}

fn leave() {
  show.stop()
  show.close_review()
  router.replace("?")
  keys.focus_page()
}
