// Changes to the menu of tunes. Each is saved, and leaves the right tune open in the yard.
import ./composition { Composition }
import ./entry { TuneId }
import ./folder { Consent }
import ./game
import ./tunes { Tune }

pub fn add(composition: Composition) { game.open_afresh(:own(game.saves.add_tune(composition))) }

// Fails with any question that has to be asked first.
pub fn save_edit(id: TuneId, composition: Composition, consent: Consent) {
  game.saves.edit_tune(id, composition, consent)
  game.open_afresh(:own(id))
}

pub fn delete(id: TuneId) {
  game.saves.delete_tune(id)
  game.open_afresh(:classic(:buns))
}

// Opens the tune in a friend's link, and adds it to the menu if it isn't there.
pub fn accept(tune: Tune) {
  game.open_tune(match tune {
    :classic(classic) => :classic(classic)
    :own(composition) => :own(game.saves.accept_tune(composition))
  })
}
