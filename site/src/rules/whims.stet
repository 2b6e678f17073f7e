// What the creatures get up to when they're left to themselves.
import random { Rng }
import ./cast { Chore, Who }
import ./happening { Chance }
import ./troupe { LimbId }
import ./wishes { agreeable_trades, sunny_trades }
import ./yard { Yard }

pub type Whim =
  | trade(given: LimbId, taken: LimbId)
  | work(LimbId, Chore)
  | befall(Chance)
  | give_back(borrower: Who)

// With this many things unsaid, nothing new happens until one of them has been.
const most_unsaid = 3

spec fn is_allowed(yard: Yard, whim: Whim) -> Bool {
  troupe = yard.troupe
  match whim {
    :trade(given, taken) =>
      max(given, taken) < troupe.limbs.size and yard.refusal_to_swap(given, taken) is none
    :work(id, chore) => id < troupe.limbs.size and yard.refusal_to_work(id, chore) is none
    :befall(chance) => yard.can_befall(chance)
    :give_back(borrower) => yard.borrowing(borrower) is not none
  }
}

pub fn choose(yard: Yard, edit dice: Rng) -> Whim {
  // A creature never sets out to do what it would then refuse.
  claim is_allowed(yard, result)

  // It gives back the oldest loan as soon as that's due, and never gives one back earlier.
  claim if yard.loans.first() is some(oldest) and oldest.is_due(yard.moment) {
    result == :give_back(oldest.borrower)
  } else {
    result is not :give_back(_)
  }

  if yard.loans.first() is some(oldest) and oldest.is_due(yard.moment) {
    return :give_back(oldest.borrower)
  }

  unsaid = wishes.wishes(yard).filter(wish => wish is :say(_, _, _))
  if dice.below(most_unsaid + 1) <= unsaid.size
      and dice.choice(unsaid) is some(:say(speaker, listener, _)) {
    return speech(yard, speaker, listener, edit dice)
  }

  pair = dice.sample(yard.troupe.everyone(), 2)
  (who, other) = (pair[0], pair[1])
  if yard.creature(who).belly == 0 { return :befall(:shared(other, who)) }

  whim: Whim? = match dice.below(10) {
    0..=2 => itch(yard, who, edit dice)
    3..=4 => seep(yard, who, edit dice)
    5..=6 if yard.creature(who).mood != :glum => :befall(:clouded(who))
    7 => :befall(:tripped(who, other))
    8 if yard.creature(who).belly <= 2 => :befall(:shared(other, who))
    else => none
  }

  whim else speech(yard, who, other, edit dice)
}

// A creature gives a sunny limb if it can spare one.
fn speech(yard: Yard, speaker: Who, listener: Who, edit dice: Rng) -> Whim {
  proved require yard.troupe.has(speaker) and yard.troupe.has(listener) and speaker != listener
  claim is_allowed(yard, result)

  sunny = sunny_trades(yard, speaker, listener)
  choices = if sunny.is_empty() { agreeable_trades(yard, speaker, listener) } else { sunny }
  (given, taken) = dice.choice(choices) else panic("can_always_speak proves that there's a trade")
  :trade(given, taken)
}

// A limb that knows a chore drags its wearer off to do it.
fn itch(yard: Yard, who: Who, edit dice: Rng) -> Whim? {
  require yard.troupe.has(who)
  claim if result is some(whim) { is_allowed(yard, whim) }

  var choices = List<Whim>()
  for id in yard.troupe.outfit(who) {
    for chore in Chore.all {
      is_known = yard.troupe.limbs[id].practice(chore) > 0
      if is_known and yard.refusal_to_work(id, chore) is none { choices.push(:work(id, chore)) }
    }
  }

  dice.choice(choices)
}

// The mood that a limb has kept gets into its wearer.
fn seep(yard: Yard, who: Who, edit dice: Rng) -> Whim? {
  require yard.troupe.has(who)

  limb = yard.troupe.limbs[try dice.choice(yard.troupe.outfit(who))]
  if yard.creature(who).mood is :glum or limb.mood() == yard.creature(who).mood { return none }
  :befall(:swayed(who, limb.name, limb.mood()))
}
