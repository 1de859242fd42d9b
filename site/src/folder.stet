// The tunes that a player has written or been sent, with the work so far on each.
import json { Json }
import ./composition { Composition }
import ./entry { TuneId }
import ./job { Job, KeptTune }
import ./melody { notes_in }
import ./organ { Organ }
import ./puzzle { HeapNumber, Puzzle }

pub data OwnTune is Json { composition: Composition, job: Job = Job {} }

pub fn OwnTune.kept(self) -> KeptTune { KeptTune { tune: :own(@composition), job: @job } }

fn OwnTune.has_notes_of(self, composition: Composition) -> Bool {
  notes_in(@composition.steps) == notes_in(composition.steps)
}

pub data Folder is Json {
  // These are in order, from the oldest.
  tunes: Map<TuneId, OwnTune> = Map(),
  // How often each tune has been saved or deleted, which tells the later of two tabs' copies.
  revisions: Map<TuneId, Int> = Map(),
}

fn Folder.revision(self, id: TuneId) -> Int { @revisions.get(id) else 0 }

spec fn Folder.differs_only_in(self, before: Folder, id: TuneId) -> Bool {
  every other: TuneId {
    other == id or identical(@tunes.get(other), before.tunes.get(other))
  }
}

// Adds a tune after the others, and returns its id. That's the random one, unless it's been used.
pub fn Folder.add(edit self, random_id: Str, composition: Composition) -> TuneId {
  claim not old @tunes.has(result) and @differs_only_in(old self, result)
  claim @tunes.keys() == old @tunes.keys() + [result]
  claim @tunes.get(result) == OwnTune { composition }

  var id: TuneId = random_id
  while @tunes.has(id) or @revisions.has(id) { id.add("+") }
  @put_unasked(id, composition)
  id
}

// Puts a tune under an id, in place of any that's there, or else after the others. It asks nothing,
// so a player's edit has to come by way of `save_edit`.
fn Folder.put_unasked(edit self, id: TuneId, composition: Composition) {
  claim @differs_only_in(old self, id) and @revision(id) > (old self).revision(id)
  claim @tunes.keys()
    == if old @tunes.has(id) { old @tunes.keys() } else { old @tunes.keys() + [id] }
  claim @tunes.get(id) is some(saved) and saved.composition == composition

  // With the same set of notes it keeps all of its pipes and stars, and otherwise it has none.
  claim @tunes[id].job == match old @tunes.get(id) {
    some(was) if notes_in(was.composition.steps) == notes_in(composition.steps) => was.job
    else => Job {}
  }

  job = match @tunes.get(id) {
    some(was) if was.has_notes_of(composition) => copy was.job
    else => Job {}
  }

  @tunes[id] = OwnTune { composition, job }
  @revisions[id] = @revision(id) + 1
}

// The folder as `put_unasked` would leave it, which the claims of `save_edit` compare with.
spec fn Folder.after_putting(self, id: TuneId, composition: Composition) -> Folder {
  var after = self
  after.put_unasked(id, composition)
  after
}

// All that a player has agreed that their Save may replace.
pub data Consent {
  // The tune as it was when they opened its editor, or as they've since agreed to replace it.
  tune: Composition,
  may_lose_work: Bool = false,
}

// What a player has to be asked before their edit is saved. `replace` has another tab's edit.
pub type Question = replace(Composition) | start_again

// Saves what was written in a tune's editor, or else fails with the first thing to ask. If the tune
// has been deleted, it's added again.
pub fn Folder.save_edit(edit self, id: TuneId, written: Composition, consent: Consent) {
  spec was = old @tunes.get(id)
  spec is_anothers_edit =
    was is some(own) and own.composition != consent.tune and own.composition != written
  spec loses_work = was is some(own)
    and own.job.has_work()
    and notes_in(own.composition.steps) != notes_in(written.steps)
  claim fails == (is_anothers_edit or (loses_work and not consent.may_lose_work))
  claim if fails {
    identical(self, old self)
  } else {
    identical(self, (old self).after_putting(id, written))
  }

  // No title, speed or melody is ever lost, other than the one that was agreed to.
  claim every other, own in old @tunes {
    @tunes.get(other)?.composition == own.composition
      or (other == id and own.composition == consent.tune)
  }

  // Without a yes, an edit costs no star and no pipe, and each heap with pipes keeps its pieces.
  claim if was is some(own) and not consent.may_lose_work {
    now = @tunes[id]
    now.job.best == own.job.best and every heap: HeapNumber {
      if own.job.has_pipes_from(heap) {
        now.job.pipes_from(heap) == own.job.pipes_from(heap)
          and Puzzle(:own(now.composition), heap).heap == Puzzle(:own(own.composition), heap).heap
      }
    }
  }

  if @tunes.get(id)?.composition is some(saved) and saved != consent.tune and saved != written {
    fail Question.replace(saved)
  }

  if @would_lose_work(id, written) and not consent.may_lose_work { fail Question.start_again }
  @put_unasked(id, written)

  // The same set of notes deals the same heaps.
  prove every heap: HeapNumber {
    if was is some(own) and own.has_notes_of(written) {
      Puzzle(:own(written), heap).heap == Puzzle(:own(own.composition), heap).heap
    }
  }
}

// Whether saving this would cost any pipe or star.
fn Folder.would_lose_work(self, id: TuneId, composition: Composition) -> Bool {
  was = @tunes.get(id) else return false
  was.job.has_work() and not was.has_notes_of(composition)
}

pub fn Folder.delete(edit self, id: TuneId) {
  claim @differs_only_in(old self, id) and @revision(id) > (old self).revision(id)
  claim not @tunes.has(id)
  claim identical(@tunes.entry_list(), old @tunes.entry_list().filter(entry => entry.key != id))

  @tunes.retain((other, _) => other != id)
  @revisions[id] = @revision(id) + 1
}

// Takes in a friend's tune, and returns its id. It's added unless the folder has it already.
pub fn Folder.accept(edit self, random_id: Str, composition: Composition) -> TuneId {
  spec oldest = old @tunes.keys().first_where(id => old @tunes[id].composition == composition)
  claim @tunes.get(result) is some(saved) and saved.composition == composition
  claim match oldest {
    some(id) => result == id and identical(self, old self)
    none => not old @tunes.has(result) and @differs_only_in(old self, result)
  }

  for id, own in @tunes {
    if own.composition == composition { return id }
  }

  @add(random_id, composition)
}

// Keeps the work on a tune. A tab may not have heard yet that it's been deleted or has other notes,
// and then the work is for no heap that's here.
pub fn Folder.park(edit self, id: TuneId, organ: Organ) {
  claim @differs_only_in(old self, id)

  // Welding never brings a tune back, or takes back an edit.
  claim @tunes.keys() == old @tunes.keys()
  claim @tunes.get(id)?.composition == old @tunes.get(id)?.composition

  // The next visit has the same heap and the same pipes.
  claim if @tunes.get(id) is some(own) and organ.puzzle.tune == :own(own.composition) {
    own.kept().organ().puzzle == organ.puzzle and own.kept().organ().pipes == organ.pipes
  }

  if edit @tunes.get(id) is some(own) and notes_in(own.composition.steps) == organ.puzzle.notes {
    own.job.park(organ)
  }
}

pub fn Folder.is_behind(self, other: Folder) -> Bool {
  other.revisions.any((id, revision) => revision > @revision(id))
}

// A browser has no lock on its storage, so of two tabs that save at the same instant, one
// overwrites the other. This puts back whatever was saved or deleted in the copy that lost.
pub fn Folder.catch_up_with(edit self, lost: Folder) {
  claim every id: TuneId {
    is_later = lost.revisions.has(id) and lost.revision(id) > (old self).revision(id)
    identical(@tunes.get(id), if is_later { lost.tunes.get(id) } else { old @tunes.get(id) })
  }

  for id, revision in lost.revisions {
    invariant every other: TuneId {
      is_done = lost.revisions.has(other) and not _rest.has(other)
      if is_done and lost.revision(other) > (old self).revision(other) {
        identical(@tunes.get(other), lost.tunes.get(other))
      } else {
        identical(@tunes.get(other), old @tunes.get(other))
          and @revision(other) == (old self).revision(other)
      }
    }

    if revision <= @revision(id) { continue }
    @revisions[id] = revision
    match lost.tunes.get(id) {
      some(own) => @tunes[id] = own
      none => @tunes.retain((other, _) => other != id)
    }
  }
}
