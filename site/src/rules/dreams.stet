// What each creature dreams of doing, and what sort of limb that takes.
import json { Json }
import ./anatomy { Kind }
import ./cast { Chore, Turn, Who }
import ./limb { Limb, Name }

pub data Dream is Json { who: Who, turn: Turn }

// A dream that came true at `moment`, by way of a borrowed limb.
pub data Pennant is Json { dream: Dream, limb: Name, lender: Who, moment: Size }

pub table made_for(kind: Kind) -> Chore {
  :claw or :paw or :flipper              => :dig
  :tentacle or :twig or :wing or :spring => :climb
  :hand or :hoof or :boot or :stilt      => :drum
}

// The first is in the dreamer's knack, and the others go on round the chores from there.
pub fn Dream.chore(self) -> Chore { Chore.all[(Int(@who.knack) + Int(@turn)) % Chore.all.size] }

pub fn Dream.is_suited_by(self, limb: Limb) -> Bool {
  claim result == is_fit(limb, self)

  made_for(limb.kind()) == @chore() and limb.practice(@chore()) >= @turn.practice
}

// Whether a limb has the kind and the practice for a dream. It checks the tables and the sums
// above, so it spells out its own kinds and numbers, and mustn't share theirs.
pub spec fn is_fit(limb: Limb, dream: Dream) -> Bool {
  kind = limb.name.pattern.kind
  needed = match dream.turn {
    :first => 5
    :second => 10
    :third => 15
  }

  match (dream.who.knack, dream.turn) {
    (:dig, :first) | (:drum, :second) | (:climb, :third) =>
      kind is :claw | :paw | :flipper and limb.practice(:dig) >= needed
    (:climb, :first) | (:dig, :second) | (:drum, :third) =>
      kind is :tentacle | :twig | :wing | :spring and limb.practice(:climb) >= needed
    (:drum, :first) | (:climb, :second) | (:dig, :third) =>
      kind is :hand | :hoof | :boot | :stilt and limb.practice(:drum) >= needed
  }
}

pub fn has_come_true(pennants: [Pennant], dream: Dream) -> Bool {
  pennants.any(pennant => pennant.dream == dream)
}

// A creature's present dream, or none if all three have come true.
pub fn next_dream(pennants: [Pennant], who: Who) -> Dream? {
  claim (result is none) == every turn: Turn { has_come_true(pennants, Dream { who, turn }) }
  claim if result is some(dream) { dream.who == who and is_next(pennants, dream) }

  turn = try Turn.all.first_where(turn => not has_come_true(pennants, Dream { who, turn }))
  Dream { who, turn }
}

// It hasn't come true yet, and the dreamer's earlier ones all have.
pub spec fn is_next(pennants: [Pennant], dream: Dream) -> Bool {
  not has_come_true(pennants, dream) and every turn in Turn.all {
    if Int(turn) < Int(dream.turn) { has_come_true(pennants, Dream { who: dream.who, turn }) }
  }
}
