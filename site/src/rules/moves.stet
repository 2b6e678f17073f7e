// Everything that a player can ask for.
import random { Rng }
import ./cast { Chore, Who }
import ./troupe { LimbId }
import ./yard { Yard }

pub type Move = feed(Who) | work(LimbId, Chore) | trade(given: LimbId, taken: LimbId) | bud(Who)

// The move names a baby or a limb that isn't here, as when another tab has started a new yard.
pub data NotHere {}

pub fn play(edit yard: Yard, move: Move, luck: u32) {
  if not is_all_here(yard, move) { fail NotHere {} }

  var dice = random.new(luck)
  match move {
    :feed(who) => yard.feed(who)
    :bud(who) => yard.bud(who)
    :work(id, chore) => yard.work(id, chore, bystander(yard, yard.troupe.wearer(id), edit dice))
    :trade(given, taken) => yard.trade(given, taken)
  }
}

// One chore in four has somebody standing by.
fn bystander(yard: Yard, worker: Who, edit dice: Rng) -> Who? {
  if dice.below(4) > 0 { return none }
  dice.choice(yard.troupe.everyone().filter(who => who != worker))
}

fn is_all_here(yard: Yard, move: Move) -> Bool {
  match move {
    :feed(who) | :bud(who) => yard.troupe.has(who)
    :work(id, _) => id < yard.troupe.limbs.size
    :trade(given, taken) => max(given, taken) < yard.troupe.limbs.size
  }
}
