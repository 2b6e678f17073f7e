test "reach is the best leg that stands plus the best arm that grips" {
  expect reach([:claw, :hand, :flipper, :stilt]) == 5
  expect reach([:tentacle, :wing, :flipper, :flipper]) == 4
}

test "a limb in the wrong sort of socket adds nothing" {
  expect reach([:stilt, :claw, :twig, :paw]) == 2
  expect reach([:wing, :wing, :wing, :wing]) == 0
}

test "the berries are four notches up" {
  expect can_reach_food([:hand, :wing, :wing, :hoof])
  expect not can_reach_food([:claw, :wing, :wing, :hoof])
  expect not can_reach_food([:twig, :twig, :twig, :twig])
}
