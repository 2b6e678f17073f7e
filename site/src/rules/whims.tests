import random

test "a creature that chooses its own gift gives a sunny one, if it can spare one" (luck: u32) {
  yard = Yard()
  var dice = random.new(luck)
  :trade(given, _) = speech(yard, :brack, :odo, edit dice) else panic("a speech is a trade")
  expect yard.troupe.limbs[given].name.title() == "Clip"
}
