// The picture of the truck in its yard.
import ./organ { Organ }
import ./pipes { Pipes }
import ./scenery { Mechanic, Scenery }
import ./score
import ./show
import ./truck
import ./wires { Wires }

// `chosen` is the stand that's being worked on, if any.
pub view Stage(organ: Organ, chosen: Size?, on.choose: Size) {
  live music = score.of(organ)

  <div
    class="stage"
    class.working={not organ.bench.is_empty()}
    class.running={show.performer == :truck}
  >
    <svg
      viewBox="0 0 800 620"
      preserveAspectRatio="xMidYMax meet"
      role="img"
      aria-label="A flatbed truck with a stand for each note's pipe"
    >
      <Finishes/>
      <Scenery/>
      <Wires
        notes={organ.puzzle.notes}
        tunings={organ.stands().map(stand => organ.tuning(stand))}
        music={@music}
      />
      <g class="sprung">
        <truck.Body/>
        <Pipes organ={organ} music={@music} chosen={chosen} on.choose={on.choose(value)}/>
      </g>
      <truck.Wheels/>
      <Mechanic/>
    </svg>
  </div>
}

// These are laid over a flat color, to make it look like a round metal tube.
view Finishes() {
  <defs>
    <linearGradient id="shine-across">
      <stop offset="0" stop-color="#000" stop-opacity="0.5"/>
      <stop offset="0.35" stop-color="#fff" stop-opacity="0.05"/>
      <stop offset="0.72" stop-color="#fff" stop-opacity="0.6"/>
      <stop offset="1" stop-color="#000" stop-opacity="0.25"/>
    </linearGradient>
    <linearGradient id="shine-along" x2="0" y2="1">
      <stop offset="0" stop-color="#fff" stop-opacity="0.1"/>
      <stop offset="0.2" stop-color="#fff" stop-opacity="0.35"/>
      <stop offset="1" stop-color="#000" stop-opacity="0.45"/>
    </linearGradient>
    <pattern id="ribs" width="5" height="5" patternUnits="userSpaceOnUse">
      <rect width="5" height="2" opacity="0.16"/>
    </pattern>
  </defs>
}
