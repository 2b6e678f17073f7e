import ./cast { Pattern }

fn id(pattern: Pattern) -> LimbId { Int(pattern) }

fn hearts(yard: Yard) -> List<Int> { yard.creatures.map(creature => Int(creature.hearts)) }

test "a meal fills a belly, and a full one refuses more" {
  var yard = Yard()
  yard.feed(:tansy)
  expect yard.creature(:tansy).belly == 4
  expect yard.feed(:tansy) fails :not_hungry
  expect yard.moment == 1
}

test "berries don't cure gloom" {
  var yard = Yard()
  yard.feed(:odo)
  expect yard.creature(:odo).mood == :glum
}

test "a cheery limb comforts a glum friend, and both take it to heart" {
  var yard = Yard()
  expect yard.word_for(:tansy, :odo) == :comfort and yard.word_for(:odo, :tansy) == :hello
  yard.trade(id(:flit), id(:flop))
  expect yard.creature(:odo).mood == :cheery and yard.creature(:tansy).mood == :cheery
  expect hearts(yard) == [1, 2, 1, 0, 1]
}

test "a glum limb is no comfort" {
  var yard = Yard()
  yard.trade(id(:sigh), id(:flop))
  expect yard.creature(:odo).mood == :glum and hearts(yard) == [1, 1, 0, 0, 1]
}

test "an apology is made once, and only by whoever owes it" {
  var yard = Yard()
  yard.trade(id(:stomp), id(:clop))
  expect yard.debts.size == 1 and hearts(yard) == [1, 1, 0, 0, 1]
  expect yard.word_for(:brack, :wimple) == :sorry
  yard.trade(id(:clip), id(:boing))
  expect yard.debts.is_empty() and hearts(yard) == [1, 1, 0, 1, 2]
  expect yard.word_for(:brack, :wimple) == :hello
}

test "everyone wakes hungrier, and the diary keeps the last sixty happenings" {
  var yard = Yard()
  for _ in 0..16 { yard.trade(id(:stomp), id(:welly)) }
  expect yard.day() == 2 and yard.creatures.map(creature => Int(creature.belly)) == [3, 0, 2, 2, 3]
  expect yard.creature(:tansy).mood == :grumpy
  for _ in 0..50 { yard.trade(id(:stomp), id(:welly)) }
  expect yard.diary.map(note => Int(note.moment)) == List.filled_by(60, i => i + 6)
}
