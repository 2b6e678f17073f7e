import json
import ./anatomy { Socket }
import ./wishes

// An action whose limbs are given by who wears them, so that generated ones mostly make sense.
type Step =
  | feed(u8)
  | work(u8, Socket, Chore)
  | trade(u8, Socket, u8, Socket)
  | lend(u8, Socket, u8, Socket)
  | give_back(u8)
  | dream(u8, Socket)
  | shift(u8, Socket, Socket)
  | bud(u8)
  | wait

fn resident(yard: Yard, number: u8) -> Who { Who.all[Int(number) % yard.creatures.size] }

fn worn(yard: Yard, number: u8, socket: Socket) -> LimbId {
  yard.troupe.outfit(resident(yard, number))[Int(socket)]
}

fn action_for(yard: Yard, step: Step) -> Action {
  match step {
    :feed(who) => :feed(resident(yard, who))
    :work(who, socket, chore) => :work(yard.troupe.worn(worn(yard, who, socket)), chore)
    :trade(a, own, b, other) =>
      :trade(yard.troupe.worn(worn(yard, a, own)), yard.troupe.worn(worn(yard, b, other)))
    :lend(a, own, b, other) =>
      :lend(yard.troupe.worn(worn(yard, a, own)), yard.troupe.worn(worn(yard, b, other)))
    :give_back(_) if yard.loans.is_empty() => :wait
    :give_back(number) => giving_back(yard, yard.loans[Int(number) % yard.loans.size])
    :dream(who, socket) => :dream(yard.troupe.worn(worn(yard, who, socket)))
    :shift(who, from, to) => :shift(yard.shift_between(resident(yard, who), from, to))
    :bud(who) => budding(yard, resident(yard, who))
    :wait => :wait
  }
}

// Checks the brief's rules from outside, and the things about a yard that aren't proved.
fn check(yard: Yard) {
  worn_ids = yard.troupe.everyone().flat_map(who => yard.troupe.outfit(who).map(id => Int(id)))
  expect worn_ids.sorted() == List.filled_by(4 * yard.creatures.size, id => id)
  for id, limb in yard.troupe.limbs {
    expect yard.troupe.find(limb.name) == id
    expect limb.story.last()?.wearer == yard.troupe.wearer(id)
    expect every who in Who.all {
      every chore in Chore.all { limb.lessons_left(who, chore) >= 0 }
    }
  }

  expect json.try_decode<Yard>(json.encode(yard)) == yard
}

test "any run of actions leaves a sound yard, and a refused action changes nothing" (
  steps: List<(Step, u32)>,
) {
  var yard = Yard()
  for (step, luck) in steps {
    was = copy yard
    play(edit yard, action_for(yard, step), luck) catch _ {
      expect step is not :wait | :give_back(_) and yard == was
      continue
    }

    expect yard.moment == was.moment + 1
  }

  check(yard)
}

test "left to themselves, creatures say every kind of thing, and keep up with what's unsaid" {
  var yard = Yard(), said = Set<cast.Word>()
  for turn in 0..300 {
    play(edit yard, :wait, u32(turn))
    if yard.diary.last()?.happening is some(:traded(trade)) { said.add(trade.word) }
    expect yard.debts.size <= 5
    if turn % 40 == 39 {
      play(edit yard, budding(yard, resident(yard, u8(turn / 40))), 0) catch _ { continue }
    }
  }

  expect said.size == 4 and yard.creatures.size == 10
  check(yard)
}

test "an action that names somebody who isn't here is refused" {
  var yard = Yard()
  expect play(edit yard, :feed(:pip), 0) fails NotHere {}
  expect play(edit yard, :bud(:pip, yard.troupe.names_on(:tansy)), 0) fails NotHere {}
  gone = Worn { name: Name { pattern: :flit, edition: 2 }, wearer: :tansy }
  expect play(edit yard, :work(gone, :dig), 0) fails NotHere {}
  expect play(edit yard, :trade(yard.troupe.worn(0), gone), 0) fails NotHere {}
}

test "about one chore in four has a bystander, who may be anyone but the worker" {
  yard = Yard()
  var dice = random.new(1), seen = List<Who>()
  for _ in 0..400 {
    if bystander(yard, worn(yard, 2, :left_arm), edit dice) is some(who) { seen.push(who) }
  }

  expect 75 <= seen.size <= 125
  expect Who.all.filter(who => seen.has(who)) == [:mossop, :tansy, :brack, :wimple]
}

test "giving back is refused unless both limbs are still on one loan" {
  var yard = Yard()
  (noodle, flit, snip) =
    (worn(yard, 2, :left_arm), worn(yard, 1, :left_arm), worn(yard, 1, :right_arm))
  yard.lend(noodle, flit)
  stale = giving_back(yard, yard.loans[0])
  expect play(
    edit yard,
    :give_back(yard.troupe.worn(flit), yard.troupe.worn(noodle)),
    0,
  ) fails NotHere {}
  play(edit yard, stale, 0)
  expect play(edit yard, stale, 0) fails NotHere {}

  // The same two limbs are swapped for keeps, and then Noodle is lent for another stand-in.
  yard.trade(noodle, flit)
  expect play(edit yard, stale, 0) fails NotHere {}
  yard.trade(noodle, flit)
  yard.lend(noodle, snip)
  expect play(edit yard, stale, 0) fails NotHere {}
}

test "by themselves the creatures give loans back as they fall due, oldest first" (luck: u16) {
  var yard = Yard()
  yard.lend(worn(yard, 2, :left_arm), worn(yard, 1, :left_arm))
  yard.lend(worn(yard, 0, :right_arm), worn(yard, 3, :left_arm))
  both = copy yard.loans
  for turn in 0..15 {
    play(edit yard, :wait, u32(luck) + u32(turn))
    expect yard.loans == both
  }

  // The player's action leaves both due at once.
  yard.befall(:clouded(:wimple))
  expect wishes.wishes(yard)[..2] == [:give_back(both[0]), :give_back(both[1])]
  play(edit yard, :wait, luck)
  expect yard.loans == both[1..]
  play(edit yard, :wait, luck)
  expect yard.loans == []
}

test "a shift is refused once either of its limbs has left its socket, but not for the other two" {
  var yard = Yard()
  seen = Action.shift(yard.shift_between(:odo, :left_arm, :left_leg))
  for (from, to) in [(Socket.left_arm, Socket.right_arm), (:left_leg, :right_leg)] {
    yard.shift(:odo, from, to)
    expect play(edit yard, seen, 0) fails NotHere {}
    yard.shift(:odo, from, to)
  }

  yard.trade(worn(yard, 2, :right_leg), worn(yard, 4, :right_leg))
  expect play(edit yard, seen, 0) succeeds
  expect play(edit yard, seen, 0) fails NotHere {}

  unborn = Shift { ..yard.shift_between(:odo, :left_leg, :right_leg), who: :pip }
  expect play(edit yard, :shift(unborn), 0) fails NotHere {}
}
