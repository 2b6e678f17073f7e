// What turns up in the yard the first time that any limb reaches each rank in a chore.
import json { Json }
import ./cast { Chore, Who }
import ./limb { Name, Rank }

pub table Keepsake | title: Str                | chore: Chore | rank: Rank {
  button           | "a spare button"          | :dig         | :clumsy
  teapot           | "a teapot, still warm"    | :dig         | :handy
  fossil           | "somebody’s ancestor"     | :dig         | :deft
  pond             | "a buried pond"           | :dig         | :masterly
  pear             | "an enormous pear"        | :climb       | :clumsy
  kite             | "last year’s kite"        | :climb       | :handy
  sock             | "a sock that fits nobody" | :climb       | :deft
  star             | "a low star"              | :climb       | :masterly
  snail            | "a music-loving snail"    | :drum        | :clumsy
  frog             | "a frog who hums"         | :drum        | :handy
  owl              | "an owl with opinions"    | :drum        | :deft
  hill             | "the hill, awake at last" | :drum        | :masterly
}

pub Keepsake is Json

pub data Find is Json { keepsake: Keepsake, limb: Name, who: Who, day: Int }

// The first keepsake that this much practice has earned, and that nobody has found yet.
pub fn next_find(finds: [Find], chore: Chore, practice: Int) -> Keepsake? {
  Keepsake.all.first_where(
    keepsake => keepsake.chore == chore
      and keepsake.rank.practice <= practice
      and not finds.any(find => find.keepsake == keepsake)
  )
}
