// The pipes on the flatbed. They're drawn to scale, each against the height that it should reach.
import ./game
import ./metal
import ./organ { Organ }
import ./pitch { piece_length, word_length }
import ./truck

const headroom = 292.0
const width = 30.0

// The picture's units for each centimeter. A pipe that would reach the wires shrinks them all.
fn scale_for(organ: Organ) -> F64 {
  longest_pipe = organ.pipes.map(word => word_length(word)).max() else 0
  tallest = max(max(longest_pipe, word_length(organ.bench)), Int(organ.note(0).length) + 8)
  headroom / F64(tallest)
}

pub view Pipes(organ: Organ) {
  live scale = scale_for(organ)
  live spacing = truck.chest_width / F64(organ.pipes.size)

  for stand in organ.stands() {
    <g
      class="mount tuning-{organ.tuning(stand)?.name else "none"}"
      class.chosen={stand == game.best_stand}
      transform="translate({truck.chest_left + (F64(stand) + 0.5) * @spacing} {truck.chest_top})"
      role="presentation"
      on.click={game.choose(stand)}
    >
      <Stand organ={organ} stand={stand} scale={@scale}/>
    </g>
  }
}

view Stand(organ: Organ, stand: Size, scale: F64) {
  live word = organ.pipes[stand]
  live target = F64(organ.note(stand).length) * scale
  live slack = (F64(organ.slack(stand)) + 0.5) * scale
  live is_trying = stand == game.best_stand and not organ.bench.is_empty()

  <rect class="outline" x={-width / 2.0} y={-@target} width={width} height={@target}/>
  <rect class="band" x="-22" y={-@target - @slack} width="44" height={@slack * 2.0} rx="2"/>
  if @is_trying {
    <g class="trial"><Pieces word={organ.bench} scale={scale}/></g>
  } else if not @word.is_empty() {
    <g class="pipe" key={@word}>
      <Pieces word={@word} scale={scale}/>
      <g transform="translate(0 {-F64(word_length(@word)) * scale})"><RainCap/></g>
    </g>
  }
  <rect class="plate" x="-19" y="6" width="38" height="20" rx="4"/>
  <text class="label" y="21">{organ.note(stand).label}</text>
}

// A word reads from the top of its pipe down.
view Pieces(word: Str, scale: F64) {
  for at, letter in word.bytes key at {
    height = F64(piece_length(letter)) * scale
    <g
      class="segment metal-{metal.of(letter).name}"
      transform="translate({-width / 2.0} {-F64(word_length(word[at..])) * scale})"
    >
      <rect class="wall" width={width} height={height}/>
      if metal.of(letter) == :flex { <rect fill="url(#ribs)" width={width} height={height}/> }
      <rect fill="url(#shine-across)" width={width} height={height}/>
      <path class="seam" d="M0 {height} h{width}"/>
      <text x={width / 2.0} y={height / 2.0} font-size={min(19.0, height * 0.95)}>
        "{Char(letter)}"
      </text>
    </g>
  }
}

// The hinged lid that keeps the rain out of an exhaust stack.
view RainCap() {
  <path class="cap" d="M-17 -2 H17 M-17 -2 l-6 5"/>
}
