test "thanks wait while the friend who's owed them needs comfort" {
  var yard = Yard()
  yard.befall(:shared(:mossop, :tansy))
  expect wishes(yard).has(:say(:tansy, :mossop, :thanks))
  yard.befall(:clouded(:mossop))
  expect wishes(yard) == [
    :say(:tansy, :mossop, :comfort),
    :say(:tansy, :odo, :comfort),
    :say(:brack, :wimple, :sorry),
  ]
}
