// What belongs to a creature itself, and so stays put when its limbs move on.
import json { Json }
import ./cast { Mood, Who }

pub const full_belly = 4
pub const hearts_to_bud = 3

pub type Belly = Int where 0 <= it <= full_belly
pub type Hearts = Int where 0 <= it <= hearts_to_bud

pub type Shape = mound | pear | dome | block | drop

pub Shape is Json

pub data Birth is Json { parent: Who, moment: Size }

pub data Creature is Json {
  shape: Shape,
  mood: Mood,
  belly: Belly,
  hearts: Hearts = 0,
  birth: Birth? = none,  // This is none for a founder.
}

// A meal puts a creature back in its usual mood, but gloom takes a friend to lift.
pub fn Creature.eat(edit self, who: Who) {
  @belly = full_belly
  if @mood != :glum { @mood = who.temperament }
}

pub fn Creature.lose_pip(edit self) { @belly = max(@belly - 1, 0) }

pub fn Creature.get_hungrier(edit self) {
  @lose_pip()
  if @belly == 0 { @get_cross() }
}

pub fn Creature.get_cross(edit self) {
  if @mood != :glum { @mood = :grumpy }
}

pub fn Creature.take_to_heart(edit self) { @hearts = min(@hearts + 1, hearts_to_bud) }
