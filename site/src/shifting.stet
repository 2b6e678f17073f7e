// The limb that the player is moving to another of its wearer's sockets.
import ./game
import ./rules/happening { Shift }
import ./rules/limb { Name }
import ./rules/troupe { LimbId, Place }

data Choice { name: Name, place: Place }

var started: Choice? = none

// Where the limb is. This is none if another tab has moved it since the player began to choose.
pub live place: Place? = still_there(@started)

task give_up_if_moved {
  run while @started is not none and @place is none

  close()
  game.own_up_to_change()
}

fn still_there(started: Choice?) -> Place? {
  was = try started
  now = game.yard.troupe.places[try game.yard.troupe.find(was.name)]
  if now == was.place { now } else { none }
}

pub fn open(id: LimbId) {
  troupe = game.yard.troupe
  @started = Choice { name: troupe.limbs[id].name, place: troupe.places[id] }
}

pub fn close() { @started = none }

pub fn confirm(shift: Shift) {
  close()
  game.play_and_follow(:shift(shift), shift.moved)
}
