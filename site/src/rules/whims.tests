import random

test "a creature that chooses its own gift gives a sunny one, if it can spare one" (luck: u32) {
  yard = Yard()
  var dice = random.new(luck)
  :trade(given, _) = speech(yard, :brack, :odo, edit dice) else panic("a speech is a trade")
  expect yard.troupe.limbs[given].name.title() == "Clip"
}

test "a limb drags its wearer off only to a chore that it knows" (luck: u32) {
  var yard = Yard(), dice = random.new(luck)
  expect itch(yard, :odo, edit dice) is none
  flip = yard.troupe.outfit(:odo)[2]
  yard.work(flip, :climb, none)
  expect itch(yard, :odo, edit dice) == :work(flip, :climb)
}

test "a creature is swayed only by a limb that it wears, and never out of its gloom" {
  var dice = random.new(1), swayers = Set<Text>()
  for _ in 0..50 {
    expect seep(Yard(), :odo, edit dice) is none
    if seep(Yard(), :tansy, edit dice) is some(:befall(:swayed(who, limb, mood))) {
      swayers.add("{limb.title()} turns {who.title} {mood.name}")
    }
  }

  expect swayers.size == 2
  expect swayers.has("Snip turns Tansy grumpy") and swayers.has("Lanky turns Tansy calm")
}
