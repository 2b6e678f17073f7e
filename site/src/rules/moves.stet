// Everything that a player can ask for.
import ./cast { Who }
import ./troupe { LimbId }
import ./yard { Yard }

pub type Move = feed(Who) | trade(given: LimbId, taken: LimbId)

// The move names a baby or a limb that isn't here, as when another tab has started a new yard.
pub data NotHere {}

pub fn play(edit yard: Yard, move: Move) {
  if not is_all_here(yard, move) { fail NotHere {} }
  match move {
    :feed(who) => yard.feed(who)
    :trade(given, taken) => yard.trade(given, taken)
  }
}

fn is_all_here(yard: Yard, move: Move) -> Bool {
  match move {
    :feed(who) => yard.troupe.has(who)
    :trade(given, taken) => max(given, taken) < yard.troupe.limbs.size
  }
}
