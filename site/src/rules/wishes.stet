// What the creatures have on their minds, and the trades by which they could say it.
import ./cast { Who, Word }
import ./loan { Loan }
import ./troupe { LimbId }
import ./yard { Yard, can_always_speak }

pub type Wish =
  | say(speaker: Who, listener: Who, word: Word)
  | eat(Who)
  | bud(Who)
  | dream(Loan)
  | give_back(Loan)

pub fn wishes(yard: Yard) -> List<Wish> {
  // Anything that's to be said is between two creatures who live here.
  claim every wish in result {
    if wish is :say(speaker, listener, _) {
      yard.troupe.has(speaker) and yard.troupe.has(listener) and speaker != listener
    }
  }

  everyone = yard.troupe.everyone()
  var all = List<Wish>()
  for loan in yard.loans {
    if yard.has_dream_in_reach(loan.borrower) { all.push(:dream(loan)) }
    if loan.is_due(yard.moment) { all.push(:give_back(loan)) }
  }

  for who in everyone {
    if yard.creature(who).mood != :glum { continue }
    friend = comforter(yard, who)
    if yard.word_for(friend, who) == :comfort { all.push(:say(friend, who, :comfort)) }
  }

  // A debt waits while there's something more pressing to say to the same friend.
  for debt in yard.debts {
    if yard.word_for(debt.from, debt.to) == debt.word {
      all.push(:say(debt.from, debt.to, debt.word))
    }
  }

  for who in everyone {
    if yard.creature(who).belly <= 1 { all.push(:eat(who)) }
    if yard.refusal_to_bud(who) is none { all.push(:bud(who)) }
  }

  all
}

// Whoever is best placed to help: a friend with a sunny limb to spare, and the more cheerful the
// better.
fn comforter(yard: Yard, who: Who) -> Who {
  require yard.troupe.has(who)
  claim yard.troupe.has(result) and result != who

  friends = yard.troupe.everyone().filter(friend => friend != who)
  friends.min_by(
    friend => (sunny_trades(yard, friend, who).is_empty(), Int(yard.creature(friend).mood))
  ) else panic("a yard has at least five creatures")
}

// Every pair of limbs that these two would agree to swap, with the speaker's first.
pub fn agreeable_trades(yard: Yard, speaker: Who, listener: Who) -> List<(LimbId, LimbId)> {
  require yard.troupe.has(speaker) and yard.troupe.has(listener)
  claim every trade in result {
    max(trade.0, trade.1) < yard.troupe.limbs.size
      and yard.refusal_to_swap(trade.0, trade.1) is none
  }

  claim result.is_empty() == (speaker == listener)

  proof if speaker != listener { can_always_speak(yard, speaker, listener) }
  var trades = List<(LimbId, LimbId)>()
  for given in yard.troupe.outfit(speaker) {
    for taken in yard.troupe.outfit(listener) {
      if yard.refusal_to_swap(given, taken) is none { trades.push((given, taken)) }
    }
  }

  trades
}

// Those of them that would leave the listener cheery or calm.
pub fn sunny_trades(yard: Yard, speaker: Who, listener: Who) -> List<(LimbId, LimbId)> {
  require yard.troupe.has(speaker) and yard.troupe.has(listener)

  agreeable_trades(yard, speaker, listener)
    .filter(((given, _)) => yard.troupe.limbs[given].mood() is :cheery | :calm)
}

pub fn Wish.owner(self) -> Who {
  match self {
    :say(who, _, _) | :eat(who) | :bud(who) => who
    :dream(loan) | :give_back(loan) => loan.borrower
  }
}
