// The page's layout.
import icons { Icon }
import widgets/dialog
import widgets/toasts
import widgets/tooltips
import ./advice { Advice }
import ./bench { Bench }
import ./editor
import ./editor_view { Editor }
import ./game
import ./heap { Heap }
import ./help { Help }
import ./keys
import ./organ { Organ }
import ./sharing
import ./show
import ./songbook { Songbook }
import ./speaker { Speaker, WebAudio }
import ./stage { Stage }
import ./stands { Stands }
import ./transport { Transport }
import ./verdict { Verdict }
import ./visit

with Speaker = WebAudio {}

view Page() {
  <div
    id="yard"
    class="yard dark"
    tabindex="-1"
    on.keydown={if visit.visitor is none and not editor.is_open { keys.press(event) }}
  >
    if visit.visitor is some(organ) {
      <FriendsTruck organ={organ}/>
    } else if editor.is_open {
      <Masthead></Masthead>
      <Editor/>
    } else {
      <OwnTruck/>
    }
    <dialog.ConfirmDialog/>
    <toasts.ToastList/>
    <tooltips.Tooltips/>
  </div>
}

view OwnTruck() {
  <Masthead>
    <Songbook/>
    <Transport organ={game.organ} owner={:player}/>
    <sharing.CopyButton/>
    <QuietSwitch/>
    <Help/>
  </Masthead>
  <main class="own">
    <div class="truck-side" role="presentation" on.click={keys.release_focus(event)}>
      <Stage organ={game.organ} chosen={game.best_stand} on.choose={game.choose(value)}/>
      <Stands/>
    </div>
    <div class="workshop" role="presentation" on.click={keys.release_focus(event)}>
      <Advice/>
      <Bench/>
      <Heap/>
    </div>
  </main>
  if show.verdict_on is some(organ) { <Verdict organ={organ}/> }
}

view FriendsTruck(organ: Organ) {
  <Masthead><Transport organ={organ} owner={:friend}/></Masthead>
  <main>
    <div class="truck-side"><Stage organ={organ} chosen={none}/></div>
    <div class="workshop"><visit.Visit organ={organ}/></div>
  </main>
}

view Masthead(children: view()) {
  <header class="masthead">
    <h1>"The Exhaust Pipe Organ"</h1>
    children()
  </header>
}

view QuietSwitch() {
  live is_quiet = game.saves.is_quiet

  <button
    class="ghost icon"
    aria-label="Workshop noises"
    data-tip="Workshop noises"
    aria-pressed={not @is_quiet}
    on.click={
      game.saves.set_quiet(not @is_quiet)
      keys.release_focus(event)
    }
  >
    <Icon name={if @is_quiet { icons.volume_x } else { icons.volume_2 }}/>
  </button>
}
