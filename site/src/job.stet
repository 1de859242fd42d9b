// The work so far on a tune, whether it's one of the nine or a player's own.
import json { Json }
import ./organ { Organ, Stars, could_be_pipes }
import ./puzzle { HeapNumber, Puzzle, is_dealt_again }
import ./tunes { Tune }

pub data Job is Json {
  heap: HeapNumber = 1,
  pipes: List<Text> = [],
  // The most stars that the tune has ever had, from any heap.
  best: Stars = 0,
  // The pipes that were left behind in the tune's other heaps.
  shelf: Map<HeapNumber, List<Text>> = Map(),
}

// The words that are saved for one of the tune's heaps.
pub fn Job.pipes_from(self, heap: HeapNumber) -> List<Text> {
  if heap == @heap { @pipes } else { @shelf.get(heap) else [] }
}

pub fn Job.has_pipes_from(self, heap: HeapNumber) -> Bool {
  @pipes_from(heap).any(word => word != "")
}

// Whether the tune has any star, or a pipe in any heap.
pub fn Job.has_work(self) -> Bool {
  claim result == (@best > 0 or any heap: HeapNumber { @has_pipes_from(heap) })

  @best > 0 or @has_pipes_from(@heap) or @shelf.any((heap, _) => @has_pipes_from(heap))
}

// The tune's other heaps that have pipes, in order.
pub fn Job.shelved_heaps(self) -> List<HeapNumber> { @shelf.keys().sorted() }

// The next heap that has no pipes, going round at the end.
pub fn Job.fresh_heap(self) -> HeapNumber {
  var heap = @heap
  loop {
    heap = HeapNumber.of(heap + 1) else 1
    if not @shelf.has(heap) { return heap }
  }
}

// The organ on the heap that the tune was last left at.
pub fn Job.organ(self, tune: Tune) -> Organ {
  claim never panics
  claim terminates
  claim result.puzzle == Puzzle(tune, @heap)
  claim if could_be_pipes(result.puzzle, @pipes) { result.pipes == @pipes }

  @organ_from(tune, @heap)
}

pub fn Job.organ_from(self, tune: Tune, heap: HeapNumber) -> Organ {
  spec kept = @pipes_from(heap)
  claim result.puzzle == Puzzle(tune, heap)
  claim if could_be_pipes(result.puzzle, kept) { result.pipes == kept }

  Organ.rebuilt(Puzzle(tune, heap), @pipes_from(heap))
}

pub fn Job.park(edit self, organ: Organ) {
  spec tune = organ.puzzle.tune

  // The next visit has the same heap and the same pipes, and stars are never lost.
  claim @organ(tune).puzzle == organ.puzzle and @organ(tune).pipes == organ.pipes
  claim @best == max(old @best, organ.stars())

  // Work on one heap never costs a player the pipes from another.
  claim every heap: HeapNumber {
    if heap != organ.puzzle.number and (old self).has_pipes_from(heap) {
      @pipes_from(heap) == (old self).pipes_from(heap)
    }
  }

  if @has_pipes_from(@heap) { @shelf[@heap] = @pipes }
  _ = @shelf.swap_remove(organ.puzzle.number)
  @heap = organ.puzzle.number
  @pipes = organ.pipes
  @best = max(@best, organ.stars())

  // The saved number deals the same heap again, and that has the pieces for these pipes.
  proof is_dealt_again(organ.puzzle)
  prove could_be_pipes(organ.puzzle, organ.pipes)
}

// A tune in the menu, with the work so far on it.
pub data KeptTune { tune: Tune, job: Job }

pub fn KeptTune.organ(self) -> Organ {
  claim never panics
  claim terminates

  @job.organ(@tune)
}
