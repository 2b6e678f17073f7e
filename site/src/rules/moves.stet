// Everything that a player can ask for.
import random { Rng }
import ./cast { Chore, Who }
import ./troupe { LimbId }
import ./whims
import ./yard { Yard }

pub type Move =
  | feed(Who)
  | work(LimbId, Chore)
  | trade(given: LimbId, taken: LimbId)
  | bud(Who)
  | wait

// The move names a baby or a limb that isn't here, as when another tab has started a new yard.
pub data NotHere {}

pub fn play(edit yard: Yard, move: Move, luck: u32) {
  if not is_all_here(yard, move) { fail NotHere {} }

  var dice = random.new(luck)
  match move {
    :feed(who) => yard.feed(who)
    :bud(who) => yard.bud(who)
    :work(id, chore) => work(edit yard, id, chore, edit dice)
    :trade(given, taken) => yard.trade(given, taken)
    :wait => match whims.choose(yard, edit dice) {
      :work(id, chore) => work(edit yard, id, chore, edit dice)
      :trade(given, taken) => yard.trade(given, taken)
      :befall(chance) => yard.befall(chance)
    }
  }
}

// One chore in four has somebody standing by.
fn work(edit yard: Yard, id: LimbId, chore: Chore, edit dice: Rng) {
  others = yard.troupe.everyone().filter(who => who != yard.troupe.wearer(id))
  yard.work(id, chore, if dice.below(4) == 0 { dice.choice(others) } else { none })
}

fn is_all_here(yard: Yard, move: Move) -> Bool {
  match move {
    :feed(who) | :bud(who) => yard.troupe.has(who)
    :wait => true
    :work(id, _) => id < yard.troupe.limbs.size
    :trade(given, taken) => max(given, taken) < yard.troupe.limbs.size
  }
}
