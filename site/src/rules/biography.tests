fn copy_of_a_copy() -> Limb {
  var limb = Limb.grown(:flit).copy_for(:pip, :tansy, 2, 1)
  limb.learn(:pip, :climb, 2, :calm, 1)
  limb = limb.copy_for(:nib, :pip, 3, 4)
  limb.learn(:nib, :climb, 1, :glum, 4)
  limb.hand_over(:nib, :odo, :glum, :hello, limb.name, 5)
  limb
}

test "a copy of a copy inherits both of their lives, but not their wearers" {
  limb = copy_of_a_copy()
  all = chapters(limb)
  expect all.map(chapter => chapter.opening.wearer) == [:tansy, :pip, :nib, :odo]
  expect inherited_count(all) == 2 and wearers(limb) == [:odo, :nib]
}

test "each chapter counts only what was picked up during that stay" {
  all = chapters(copy_of_a_copy())
  expect all.map(chapter => chapter.practice(:climb)) == [0, 2, 1, 0]
  expect all.map(chapter => chapter.drops(:glum)) == [0, 0, 2, 0]
}
