import ./cast { Pattern }

test "thanks wait while the friend who's owed them needs comfort" {
  var yard = Yard()
  yard.befall(:shared(:mossop, :tansy))
  expect wishes(yard).has(:say(:tansy, :mossop, :thanks))
  yard.befall(:clouded(:mossop))
  expect wishes(yard) == [
    :say(:tansy, :mossop, :comfort),
    :say(:tansy, :odo, :comfort),
    :say(:brack, :wimple, :sorry),
  ]
}

test "a creature wishes for food once its belly is down to one, and to bud once it can" {
  var yard = Yard()
  expect wishes(yard).filter(wish => wish is not :say(_, _, _)) == [:eat(:tansy)]

  // Odo works its belly down to two, and Tansy comforts it twice, which makes three hearts.
  yard.work(Int(Pattern.noodle), :drum, none)
  for _ in 0..2 {
    yard.befall(:clouded(:odo))
    yard.trade(yard.troupe.outfit(:tansy)[0], yard.troupe.outfit(:odo)[3])
    yard.trade(yard.troupe.outfit(:tansy)[0], yard.troupe.outfit(:odo)[3])
  }

  expect wishes(yard).filter(wish => wish is not :say(_, _, _)) == [:eat(:tansy), :bud(:tansy)]
}
