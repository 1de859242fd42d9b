// What the browser keeps between visits: the work so far on each tune.
import json { Json }
import ./organ { Organ, Stars }
import ./puzzle { HeapNumber, Puzzle }
import ./tunes { Tune }

// `best` is the most stars that the tune has ever had, from any heap.
pub data Job is Json { heap: HeapNumber = 1, pipes: List<Text> = [], best: Stars = 0 }

pub data Garage is Json { tune: Tune = :buns, jobs: Map<Tune, Job> = Map(), is_quiet: Bool = false }

pub fn Garage.job(self, tune: Tune) -> Job { @jobs.get(tune) else Job {} }

pub fn Garage.organ(self, tune: Tune) -> Organ {
  job = @job(tune)
  Organ.rebuilt(Puzzle(tune, job.heap), job.pipes)
}

pub fn Garage.holds(self, organ: Organ) -> Bool {
  kept = @organ(organ.puzzle.tune)
  kept.puzzle == organ.puzzle and kept.pipes == organ.pipes
}

pub fn Garage.park(edit self, organ: Organ) {
  // Stars are never lost, and work on one tune leaves the others alone.
  claim every tune: Tune { @job(tune).best >= (old self).job(tune).best }
  claim every tune: Tune {
    tune == organ.puzzle.tune or @job(tune) == (old self).job(tune)
  }

  @tune = organ.puzzle.tune
  best = max(@job(@tune).best, organ.stars())
  @jobs[@tune] = Job { heap: organ.puzzle.number, pipes: organ.pipes, best }
}
