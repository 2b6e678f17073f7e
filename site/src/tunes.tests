import ./rules/limb { Name }

fn drumming(practice: Int) -> List<Tone> {
  work_tune(Work { who: :odo, limb: Name { pattern: :flip }, chore: :drum, points: 1, practice })
}

fn is_in_time(tune: [Tone]) -> Bool {
  every i in 2..tune.size { (tune[i].at - tune[i - 1].at - tune[1].at).abs() < 0.001 }
}

test "a clumsy limb drums a few ragged beats, and a masterly one many even ones" {
  expect drumming(1).size == 4 and not is_in_time(drumming(1))
  expect drumming(15).size == 13 and is_in_time(drumming(15))
}
