// All that the browser keeps between visits, and how its tabs agree about it.
//
// The garage has the work on the nine tunes, and the folder has the player's own tunes and the work
// on them. Each change is made to what's in storage at that moment, and the other tabs hear of it.
import page
import storage
import ./classics { Classic }
import ./composition { Composition }
import ./entry { Entry, TuneId }
import ./folder { Consent, Folder }
import ./garage { Garage }
import ./job { KeptTune }
import ./organ { Organ }

// `on.outside_change` runs when another tab has saved anything.
pub helper in_browser(on.outside_change) {
  // Earlier versions saved the garage here. It stands in until there's a save in the next slot.
  live old_garage = storage.slot("garage", Garage {}, on.outside_change: on.outside_change())

  // Only the area :unsent outlasts a browser that's killed.
  live garage =
    storage.slot("garage", @old_garage.value, area: :unsent, on.outside_change: on.outside_change())

  // Own tunes have a slot to themselves, since a tab that's still running a version from before
  // there were any would drop them from the garage.
  live folder =
    storage.slot("tunes", Folder {}, area: :unsent, on.outside_change: follow_other_folder())

  // The folder as `revise` last left it.
  var last_revised = Folder {}

  // The menu of tunes, which has the nine and then the player's own.
  pub live entries = Classic.all.map(tune => Entry.classic(tune))
    + @folder.value.tunes.keys().map(id => Entry.own(id))

  pub live last_opened = @garage.value.last_opened()
  pub live is_quiet = @garage.value.is_quiet

  // A tune that's been deleted gives way to the first.
  pub fn unless_deleted(entry: Entry) -> Entry {
    if entry is :own(id) and not @folder.value.tunes.has(id) { :classic(:buns) } else { entry }
  }

  pub fn kept(entry: Entry) -> KeptTune {
    match entry {
      :classic(tune) => @garage.value.kept(tune)
      :own(id) => @folder.value.tunes[id].kept()
    }
  }

  // Saves a tune's heap and pipes, and makes it the one that the next visit opens.
  pub fn park(entry: Entry, organ: Organ) {
    match entry {
      :classic(tune) => @garage.change(it => it.park(tune, organ))
      :own(id) => {
        set_last_opened(entry)
        @folder.change(it => it.park(id, organ))
      }
    }
  }

  pub fn set_last_opened(entry: Entry) { @garage.change(it => it.open(entry)) }

  pub fn set_quiet(is_quiet: Bool) { @garage.change(it => it.is_quiet = is_quiet) }

  pub fn add_tune(composition: Composition) -> TuneId {
    random_id = page.uuid()
    revise(it => it.add(random_id, composition))
  }

  // Fails with any question that has to be asked first. That's judged from what's in storage, since
  // this tab may not have heard of another's edit yet.
  pub fn edit_tune(id: TuneId, composition: Composition, consent: Consent) {
    revise(it => it.save_edit(id, composition, consent))
  }

  pub fn delete_tune(id: TuneId) { revise(it => it.delete(id)) }

  // Adds a friend's tune, unless it's there already.
  pub fn accept_tune(composition: Composition) -> TuneId {
    random_id = page.uuid()
    revise(it => it.accept(random_id, composition))
  }

  // Adds, edits or deletes a tune, and remembers the result in case another tab saves over it.
  // `park` has no use for this, since an overwritten save is only known by its tune's revision, and
  // work on the pipes doesn't raise that.
  fn revise<R: Owned, E>(change: pure fn(edit Folder) -> R fails E) -> R fails E {
    answer = @folder.change(change)
    @last_revised = @folder.value
    answer
  }

  // If the other tab has saved over this one's tunes, they're put back. But a save that's been
  // wiped, or can't be read, is left as it is.
  fn follow_other_folder() {
    mine = copy @last_revised
    if @folder.found is some(found) and found.is_behind(mine) {
      @folder.change(it => it.catch_up_with(mine))
    }

    on.outside_change()
  }
}
