// The page's layout and its keys.
import icons { Icon }
import widgets/toasts
import widgets/tooltips
import ./advice { Advice }
import ./bench { Bench }
import ./game
import ./heap { Heap }
import ./organ { Organ }
import ./pitch { Letter }
import ./review { Review }
import ./show
import ./songbook { Songbook }
import ./speaker { Speaker, WebAudio }
import ./stage { Stage }
import ./stands { Stands }
import ./transport { Transport }
import ./visit

with Speaker = WebAudio {}

view Page() {
  <div
    id="yard"
    class="yard dark"
    tabindex="-1"
    on.keydown={if visit.visitor is none { press(event) }}
  >
    if visit.visitor is some(organ) { <FriendsTruck organ={organ}/> } else { <OwnTruck/> }
    <toasts.ToastList/>
    <tooltips.Tooltips/>
  </div>
}

view OwnTruck() {
  <Masthead>
    <Songbook/>
    <Transport organ={game.organ}/>
    <QuietSwitch/>
  </Masthead>
  <main>
    <div class="truck-side" role="presentation" on.click={release_focus(event)}>
      <Stage organ={game.organ} chosen={game.best_stand} on.choose={game.choose(value)}/>
      <Stands/>
    </div>
    <div class="workshop" role="presentation" on.click={release_focus(event)}>
      <Advice/>
      <Bench/>
      <Heap/>
    </div>
  </main>
  if show.reviewed is some(organ) { <Review organ={organ}/> }
}

view FriendsTruck(organ: Organ) {
  <Masthead><Transport organ={organ}/></Masthead>
  <main>
    <div class="truck-side"><Stage organ={organ} chosen={none}/></div>
    <div class="workshop"><visit.Visit organ={organ}/></div>
  </main>
}

view Masthead(children: view()) {
  <header class="masthead">
    <h1>"The Exhaust Pipe Organ"</h1>
    children()
  </header>
}

view QuietSwitch() {
  live is_quiet = game.saved.value.is_quiet

  <button
    class="ghost icon"
    aria-label="Workshop noises"
    data-tip="Workshop noises"
    aria-pressed={not @is_quiet}
    on.click={game.set_quiet(not @is_quiet)}
  >
    <Icon name={if @is_quiet { icons.volume_x } else { icons.volume_2 }}/>
  </button>
}

// Enter welds only while no button has the focus. So a click gives the focus back to the page, or
// else Enter would press that button again. A button that's pressed by the keyboard keeps it.
fn release_focus(event: PointerEvent) {
  if event.click_count > 0 { Window.focus("yard") }
}

fn press(event: KeyEvent) {
  if event.alt or event.in_text_field { return }
  if event.ctrl or event.meta {
    if event.key == "z" { game.undo_last() }
    return
  }

  stand_count = game.organ.pipes.size
  match event.key {
    "Enter" if event.target_is_self => if not event.repeat { game.weld(game.best_stand) }
    "Backspace" => game.put_back_last()
    "Escape" => game.clear_bench()
    "ArrowLeft" => game.choose((game.stand + stand_count - 1) % stand_count)
    "ArrowRight" => game.choose((game.stand + 1) % stand_count)
    else => game.pick_up(typed_letter(event.key) else return)
  }

  event.prevent_default()
  Window.focus("yard")
}

fn typed_letter(key: Str) -> Letter? {
  if key.size == 1 { Letter.of(key.upper_ascii()[0]) } else { none }
}
