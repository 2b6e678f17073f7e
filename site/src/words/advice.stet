// Sentences that tell the player what a choice would lead to.
import ../rules/anatomy { Build, Kind, berry_height }
import ../rules/cast { Chore, Who, Word }
import ../rules/troupe { LimbId, lesson_points }
import ../rules/wishes { Wish }
import ../rules/yard { Yard }

pub fn reach_sum(build: Build) -> Text {
  (leg, arm) = (anatomy.best_leg(build), anatomy.best_arm(build))
  "Leg {leg} + arm {arm} = reach {anatomy.reach(build)} (needs {berry_height})"
}

// Asks `who` for a limb to swap for the one that's already chosen, unless none would do.
pub fn ask_for_limb(yard: Yard, who: Who, chosen: LimbId) -> Text {
  name = yard.troupe.limbs[chosen].name.title()
  if yard.troupe.outfit(who).any(id => yard.troupe.objection(id, chosen) is none) {
    return "Choose a limb for {who.title} to give for {name}."
  }

  "Whatever {who.title} gave for {name}, somebody couldn’t reach the berries. Try another limb or friend."
}

pub fn verdict(yard: Yard, given: LimbId, taken: LimbId) -> Text {
  troupe = yard.troupe
  match troupe.objection(given, taken) {
    some(:same_wearer) => "It takes two to trade."
    some(:out_of_reach(who)) => {
      is_speaker = who == troupe.wearer(given)
      build = if is_speaker {
        troupe.build_after(given, taken)
      } else {
        troupe.build_after(taken, given)
      }

      "{who.title} won’t agree, since it would {shortfall(build)}."
    }
    none => {
      gift = troupe.limbs[given]
      "Both agree. {troupe.wearer(taken).title} will catch {gift.name.title()}’s {gift.mood().name} mood."
    }
  }
}

fn shortfall(build: Build) -> Text {
  if anatomy.best_arm(build) == 0 { return "have no arm that can pick berries" }
  if anatomy.best_leg(build) == 0 { return "have no leg to stand on" }
  "fall {(berry_height - anatomy.reach(build)).with_noun("notch", "notches")} short of the berries"
}

table ability(grips: Bool, stands: Bool) -> Str {
  true  | true  => "grips or stands"
  true  | false => "grips"
  false | true  => "stands"
  false | false => "just flaps"
}

// What a limb adds to its wearer's reach, in few enough words for a tile.
pub fn uses(kind: Kind) -> Text {
  can_do = ability(kind.grips, kind.stands)
  if kind.grips or kind.stands { "{can_do} {kind.length}" } else { can_do }
}

pub fn describe(kind: Kind) -> Text {
  "A {kind.length}-notch {kind.noun} that {ability(kind.grips, kind.stands)}"
}

// What the next lesson in a chore would give, or why there can't be one.
pub fn next_lesson(yard: Yard, id: LimbId, chore: Chore) -> Text {
  who = yard.troupe.wearer(id)
  left = yard.troupe.limbs[id].lessons_left(who, chore)
  match yard.excuse(id, chore) {
    some(:no_lessons_left) => "Needs a new wearer to learn more"
    some(_) => "{who.title} is too hungry to work"
    none =>
      "{left.with_noun("lesson", "lessons")} of +{lesson_points(who, chore)} left with {who.title}"
  }
}

pub fn budding(yard: Yard, who: Who) -> Text {
  match yard.bar_to_budding(who) {
    some(:no_room) => "The yard is full, so there’s no room for another baby."
    some(:too_young) => "{who.title} is still a baby, and too young to bud."
    some(_) => "Kind trades earn hearts, and three make a baby."
    none => "A baby will have copies of these four limbs."
  }
}

pub fn tell_wish(wish: Wish) -> Text {
  match wish {
    :say(speaker, listener, word) => "Help {speaker.title} {verb_for(word)} {listener.title}"
    :eat(who) => "Feed {who.title}"
    :bud(who) => "Let {who.title} bud"
  }
}

table verb_for(word: Word) -> Str {
  :comfort   => "comfort"
  :thanks    => "thank"
  :sorry     => "apologize to"
  :hello     => "greet"
  :lend      => "lend to"
  :give_back => "give back to"
}
