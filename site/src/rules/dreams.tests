import json
import ./actions
import ./cast { Pattern }
import ./helpers { hearts, id }
import ./yard { Debt, Yard }

// Mossop digs three times with a limb, which then has 6.
fn with_practiced(pattern: Pattern) -> Yard {
  var yard = Yard()
  for _ in 0..3 { yard.work(id(pattern), :dig, none) }
  yard
}

fn with_mitten_lent() -> Yard {
  var yard = with_practiced(:mitten)
  yard.lend(id(:mitten), id(:pinch))
  yard
}

test "a creature's dreams go round the chores from its knack" {
  expect [Who.brack, Who.tansy, Who.odo].map(
    who => Turn.all.map(turn => Dream { who, turn }.chore())
  ) == [[:dig, :climb, :drum], [:climb, :drum, :dig], [:drum, :dig, :climb]]
}

test "a creature's own limb never counts, nor one that it was given, nor a stand-in" {
  var yard = with_practiced(:mitten)
  expect yard.live_dream(:mossop) fails :nothing_borrowed
  yard.lend(id(:pinch), id(:mitten))
  expect yard.live_dream(:brack) fails :nothing_borrowed
  yard.give_back(:mossop)
  yard.trade(id(:mitten), id(:pinch))
  expect yard.live_dream(:brack) fails :nothing_borrowed

  // Brack has a fit limb of its own, and has borrowed an unfit one.
  yard.lend(id(:stomp), id(:clip))
  expect yard.live_dream(:brack) fails :unfit_limb
}

test "a dream needs all of its practice, and no more" {
  var yard = Yard()
  for _ in 0..2 { yard.work(id(:flip), :dig, none) }
  yard.lend(id(:flip), id(:clip))
  yard.work(id(:flip), :dig, none)
  expect yard.live_dream(:brack) fails :unfit_limb
  yard.give_back(:brack)
  yard.work(id(:flip), :dig, none)
  yard.lend(id(:flip), id(:clip))
  yard.live_dream(:brack)
  expect yard.troupe.limbs[id(:flip)].practice(:dig) == 5
  expect yard.live_dream(:brack) fails :unfit_limb
}

test "a dreamer ends up cheery, even if the dream or the night empties its belly" {
  var yard = with_mitten_lent()
  (chores, is_last_of_day) = (each(1, 2), each(false, true))
  for _ in 0..chores { yard.work(id(:clip), :drum, none) }
  yard.befall(:clouded(:brack))
  while is_last_of_day and yard.moment < 15 { yard.befall(:clouded(:odo)) }
  yard.live_dream(:brack)
  expect yard.creature(:brack).mood == :cheery
  expect yard.creature(:brack).belly == if is_last_of_day { 0 } else { 2 - chores }
  expect yard.troupe.limbs[id(:mitten)].story.last()?.day == 1
}

test "thanks for a dream earn both a heart though the limb is glum, and settle no debt" {
  var yard = Yard()
  for _ in 0..3 { yard.work(id(:flop), :dig, none) }
  yard.lend(id(:flop), id(:clip))
  yard.work(id(:flop), :dig, none)
  yard.live_dream(:brack)
  yard.befall(:shared(:odo, :brack))
  yard.give_back(:brack)
  expect yard.creature(:odo).mood == :glum and hearts(yard) == [1, 1, 1, 1, 1]
  expect yard.debts.has(Debt { from: :brack, to: :odo, word: :thanks })
}

test "a later loan of the same limb isn't thanked for an earlier one's dream" {
  var yard = with_mitten_lent()
  yard.live_dream(:brack)
  yard.give_back(:brack)
  yard.lend(id(:mitten), id(:pinch))
  yard.give_back(:brack)
  expect yard.diary.last()?.happening is some(:traded(trade)) and trade.word == :give_back
  expect hearts(yard) == [2, 1, 0, 1, 1]
}

test "by themselves the creatures never live a dream, but do say thanks for one" (luck: u16) {
  var yard = with_mitten_lent()
  has_dreamed = each(false, true)
  if has_dreamed { yard.live_dream(:brack) }
  while not yard.loans.is_empty() { actions.play(edit yard, :wait, u32(luck) + u32(yard.moment)) }

  expect yard.pennants.size == (if has_dreamed { 1 } else { 0 }) and yard.moment == 21
  expect yard.diary.last()?.happening is some(:traded(trade))
    and trade.word == if has_dreamed { :thanks } else { :give_back }
}

test "a save isn't loaded if a dream came true twice, out of turn, or to nobody" {
  var yard = with_mitten_lent()
  yard.live_dream(:brack)
  first = yard.pennants[0]
  second = Pennant { ..first, dream: Dream { who: :brack, turn: :second } }
  for (pennants, is_sound) in [
    ([first, second].list(), true),
    ([first, first].list(), false),
    ([second, first].list(), false),
    ([Pennant { ..first, dream: Dream { who: :pip, turn: :first } }].list(), false),
    ([Pennant { ..first, moment: 99 }].list(), false),
  ] {
    saved = json.encode(yard).replace(json.encode(yard.pennants), json.encode(pennants))
    expect (json.try_decode<Yard>(saved) is not none) == is_sound
  }
}
