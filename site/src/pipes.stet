// The pipes on the flatbed. They're drawn to scale, each against the height that it should reach.
import ./metal
import ./organ { Organ }
import ./pitch { piece_length, word_length }
import ./score { Score }
import ./show
import ./truck

const headroom = 292.0
const width = 30.0

// The picture's units for each centimeter. A pipe that would reach the wires shrinks them all.
fn scale_for(organ: Organ) -> F64 {
  longest_pipe = organ.pipes.map(word => word_length(word)).max() else 0
  tallest = max(max(longest_pipe, word_length(organ.bench)), Int(organ.note(0).length) + 8)
  headroom / F64(tallest)
}

pub view Pipes(organ: Organ, music: Score, chosen: Size?, on.choose: Size) {
  live scale = scale_for(organ)
  live spacing = truck.chest_width / F64(organ.pipes.size)

  for stand in organ.stands() {
    <g
      class="mount tuning-{organ.tuning(stand)?.name else "none"}"
      class.blowing={blowing_stand(music) == stand}
      class.chosen={stand == chosen}
      transform="translate({truck.chest_left + (F64(stand) + 0.5) * @spacing} {truck.chest_top})"
      role="presentation"
      on.click={on.choose(stand)}
    >
      <Stand organ={organ} stand={stand} is_chosen={stand == chosen} scale={@scale}/>
      if show.performer == :truck { <Exhaust music={music} stand={stand} scale={@scale}/> }
    </g>
  }
}

fn blowing_stand(music: Score) -> Size? {
  if show.performer != :truck or not show.is_sounding { return none }
  music.toots.get(show.begun - 1)?.stand
}

// The smoke of the last few notes is still in the air.
view Exhaust(music: Score, stand: Size, scale: F64) {
  for beat in max(0, show.begun - 6)..show.begun {
    toot = music.toots.get(beat) else continue
    if toot.stand != stand { continue }
    <g transform="translate(0 {-F64(toot.length else 0) * scale})">
      <g class="smoke"><circle cx="-7" r="8"/><circle cy="-7" r="10"/><circle cx="8" r="7"/></g>
      if toot.length is not none and show.is_playing(beat) {
        <path
          class="flame"
          d="M-11 -1 q-5 -18 5 -30 q0 9 4 10 q-2 -16 7 -28 q-1 15 5 24 q6 12 1 24Z"
        />
      }
    </g>
  }
}

view Stand(organ: Organ, stand: Size, is_chosen: Bool, scale: F64) {
  live word = organ.pipes[stand]
  live target = F64(organ.note(stand).length) * scale
  live slack = (F64(organ.slack(stand)) + 0.5) * scale
  live is_trying = is_chosen and not organ.bench.is_empty() and show.performer != :truck

  <rect class="outline" x={-width / 2.0} y={-@target} width={width} height={@target}/>
  <rect class="band" x="-22" y={-@target - @slack} width="44" height={@slack * 2.0} rx="2"/>
  if not @word.is_empty() {
    <g class="pipe" class.replaced={@is_trying} key={@word}>
      <Pieces word={@word} scale={scale}/>
      <g transform="translate(0 {-F64(word_length(@word)) * scale})"><RainCap/></g>
    </g>
  }
  if @is_trying {
    <g class="trial"><Pieces word={organ.bench} scale={scale}/></g>
  }
  <rect class="plate" x="-19" y="6" width="38" height="20" rx="4"/>
  <text class="label" y="21">{organ.note(stand).label}</text>
}

// A word reads from the top of its pipe down.
view Pieces(word: Str, scale: F64) {
  for at, letter in word.bytes key at {
    height = F64(piece_length(letter)) * scale
    <g
      class="segment metal-{metal.of(letter).name}"
      transform="translate({-width / 2.0} {-F64(word_length(word[at..])) * scale})"
    >
      <rect class="wall" width={width} height={height}/>
      if metal.of(letter) == :flex { <rect fill="url(#ribs)" width={width} height={height}/> }
      <rect fill="url(#shine-across)" width={width} height={height}/>
      <path class="seam" d="M0 {height} h{width}"/>
      <circle class="sparks" cx={width / 2.0} cy={height}/>
      <text x={width / 2.0} y={height / 2.0} font-size={min(19.0, height * 0.95)}>
        "{Char(letter)}"
      </text>
    </g>
  }
}

// The hinged lid that keeps the rain out of an exhaust stack.
view RainCap() {
  <path class="cap" d="M-17 -2 H17 M-17 -2 l-6 5"/>
}
