fn entry(wearer: Who, event: Event) -> Entry { Entry { day: 1, wearer, event } }

test "practice adds up over wearers, and is kept apart for each chore" {
  var limb = Limb.grown(:noodle)
  limb.remember(entry(:odo, :learned(:drum, 2)))
  limb.remember(entry(:tansy, :learned(:drum, 1)))
  limb.remember(entry(:tansy, :learned(:climb, 2)))
  expect Chore.all.map(chore => limb.practice(chore)) == [0, 2, 3]
  expect limb.lessons_left(:odo, :drum) == 2 and limb.lessons_left(:odo, :climb) == 3
}

test "a limb's mood is the one it has soaked up most, and a tie goes to the sunnier" {
  var limb = Limb.grown(:pinch)
  limb.remember(entry(:brack, :soaked_up(:calm)))
  expect limb.mood() == :grumpy
  limb.remember(entry(:brack, :soaked_up(:calm)))
  expect limb.mood() == :calm and limb.drops(:grumpy) == 2
}

test "a copy is named after its original" {
  original = Limb.grown(:old_stick)
  expect original.name.title() == "Old Stick"
  expect original.copy_for(:pip, :mossop, 2, 1).name.title() == "Old Stick II"
  expect Name { pattern: :flip, edition: 11 }.title() == "Flip 11"
}

// A yard has forty limbs at most, so these are all the names that it could have.
test "no two names are written alike" {
  titles = Pattern.all.flat_map(
    pattern => List.filled_by(40, i => Name { pattern, edition: i + 1 }.title())
  )
  expect Set.of(titles).size == 800
}

fn loads_with(lessons: [(Who, Chore)]) -> Bool {
  story = lessons.map(((teacher, chore)) => entry(teacher, :learned(chore, 1)))
  json.try_decode<Limb>(`{"name":{"pattern":"flit"},"story":` + json.encode(story) + "}")
    is not none
}

test "a saved limb isn't loaded if one wearer has given it a fourth lesson in a chore" {
  three = List<(Who, Chore)>.filled(3, (:tuppy, :drum))
  expect loads_with(three + [(:tuppy, :dig), (:tansy, :drum)])
  expect not loads_with(three + [(:tansy, :drum), (:tuppy, :drum)])
}

test "a limb's rank is that of its best chore" {
  var limb = Limb.grown(:noodle)
  expect limb.best_rank() == :untried
  limb.remember(entry(:tansy, :learned(:dig, 1)))
  for _ in 0..2 { limb.remember(entry(:odo, :learned(:drum, 2))) }
  expect limb.best_rank() == :clumsy
  limb.remember(entry(:tansy, :learned(:drum, 1)))
  expect limb.best_rank() == :handy
}
