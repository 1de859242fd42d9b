import ./support/samples { composed, haircut, solved }
import ./support/sketches { Sketch }

fn with_haircut() -> Folder {
  var folder = Folder {}
  folder.put_unasked("a", composed(haircut))
  folder
}

test "an edit keeps the pipes and stars just if it keeps the set of notes" {
  var folder = with_haircut()
  for heap in 1..=2 {
    folder.park("a", solved(Puzzle(:own(composed(haircut)), heap)))
  }

  job = copy folder.tunes["a"].job
  expect job.heap == 2 and job.best == 3 and job.shelved_heaps() == [1]

  two_bits = composed("G3 F#3 E3 D3", title: "Two Bits", speed: :fast)
  expect not folder.would_lose_work("a", two_bits)
  folder.put_unasked("a", two_bits)
  expect folder.tunes["a"].job == job
    and folder.tunes["a"].kept().organ() == solved(Puzzle(:own(two_bits), 2))

  other = composed(each("G3 A3 B3", "G3 F#3 E3", "G3 F#3 E3 D3 A4"))
  expect folder.would_lose_work("a", other)
  folder.put_unasked("a", other)
  expect folder.tunes["a"] == OwnTune { composition: other }
}

test "a pipe in any heap is work that could be lost, and so is a star, but a heap's number isn't" {
  (job, is_work) = each(
    (Job {}, false),
    (Job { heap: 5, pipes: ["", "", "", ""] }, false),
    (Job { pipes: ["", "SO", "", ""] }, true),
    (Job { shelf: Map.of([1], _ => (HeapNumber(2), ["SO"])) }, true),
    (Job { best: 1 }, true),
  )
  var folder = with_haircut()
  folder.tunes["a"].job = job
  expect folder.would_lose_work("a", composed("G3 A3 B3")) == is_work
}

test "a new tune never takes the id of another, even one that's been deleted" {
  var folder = with_haircut()
  second = folder.add("a", composed("G3 A3 B3"))
  folder.delete(second)
  third = folder.add("a", composed("G3 A3 B3"))
  expect Set.of(["a", second, third]).size == 3
    and folder.tunes["a"].composition == composed(haircut)
}

test "the oldest tune stays first, whatever is edited or deleted" {
  var folder = Folder {}
  for id in ["d", "c", "b", "a"] { folder.put_unasked(id, composed(haircut)) }
  folder.put_unasked("c", composed("G3 A3 B3"))
  folder.delete("d")
  expect json.decode<Folder>(json.encode(folder)).tunes.keys() == ["c", "b", "a"]
}

test "a friend's tune is the oldest with its title, speed and melody, or else it's added" {
  var folder = Folder {}
  folder.put_unasked("title", composed(haircut, title: "haircut"))
  folder.put_unasked("speed", composed(haircut, speed: :slow))
  folder.put_unasked("melody", composed("{haircut} ."))
  expect folder.accept("first", composed(haircut)) == "first"
  folder.put_unasked("second", composed(haircut))
  expect folder.accept("third", composed(haircut)) == "first" and folder.tunes.size == 5
}

test "work on a tune that's been deleted, or has other notes now, is left out" {
  var folder = with_haircut()
  if each(true, false) { folder.delete("a") } else { folder.put_unasked("a", composed("G3 A3 B3")) }
  before = copy folder
  folder.park("a", solved(Puzzle(:own(composed(haircut)), 2)))
  expect folder == before
}

test "a folder reads back from the JSON that it's saved as" (sketch: Sketch, job: Job) {
  var folder = with_haircut()
  folder.tunes["b"] = OwnTune { composition: sketch.composition(), job }
  expect json.try_decode<Folder>(json.encode(folder)) == folder
}

test "a save that was edited by hand can't hold a tune that Save would refuse" {
  saved = json.encode(with_haircut())
  expect json.try_decode<Folder>(saved.replace("Haircut", "Shave")) is not none
  expect json.try_decode<Folder>(saved.replace("Haircut", " ")) is none
  expect json.try_decode<Folder>(saved.replace("d3", "g3").replace("e3", "g3")) is none
}
