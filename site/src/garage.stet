// The work so far on each of the nine tunes, with the tune that was open last and whether the
// workshop's noises are off.
import json { Json }
import ./classics { Classic }
import ./entry { Entry, TuneId }
import ./job { Job, KeptTune }
import ./organ { Organ, could_be_pipes }
import ./puzzle { HeapNumber, Puzzle }

pub data Garage is Json {
  tune: Classic = :buns,
  // If this is set, it's the tune that was open last, in place of `tune`.
  own_tune: TuneId? = none,
  jobs: Map<Classic, Job> = Map(),
  is_quiet: Bool = false,
}

pub fn Garage.last_opened(self) -> Entry {
  if @own_tune is some(id) { :own(id) } else { :classic(@tune) }
}

pub fn Garage.open(edit self, entry: Entry) {
  claim @last_opened() == entry
  claim identical(@jobs, old @jobs) and @is_quiet == old @is_quiet

  match entry {
    :classic(tune) => {
      @tune = tune
      @own_tune = none
    }
    :own(id) => @own_tune = id
  }
}

fn Garage.job(self, tune: Classic) -> Job { @jobs.get(tune) else Job {} }

pub fn Garage.kept(self, tune: Classic) -> KeptTune {
  spec opened = result.organ()
  claim never panics
  claim terminates
  claim opened.puzzle == Puzzle(:classic(tune), @job(tune).heap)
  claim if could_be_pipes(opened.puzzle, @job(tune).pipes) { opened.pipes == @job(tune).pipes }

  KeptTune { tune: :classic(tune), job: @job(tune) }
}

pub fn Garage.park(edit self, tune: Classic, organ: Organ) {
  require organ.puzzle.tune == :classic(tune)

  // The next visit opens this tune, with the same heap and the same pipes.
  claim @last_opened() == :classic(tune)
  claim @kept(tune).organ().puzzle == organ.puzzle and @kept(tune).organ().pipes == organ.pipes
  claim @job(tune).best == max((old self).job(tune).best, organ.stars())
  claim @is_quiet == old @is_quiet

  // Stars are never lost, and work on one tune leaves the others alone.
  claim every other: Classic { @job(other).best >= (old self).job(other).best }
  claim every other: Classic { other == tune or @job(other) == (old self).job(other) }

  // Work on one heap never costs a player the pipes from another.
  claim every heap: HeapNumber {
    if heap != organ.puzzle.number and (old self).job(tune).has_pipes_from(heap) {
      @job(tune).pipes_from(heap) == (old self).job(tune).pipes_from(heap)
    }
  }

  @open(:classic(tune))
  @jobs.get_or_insert(tune, Job {}).park(organ)
}
