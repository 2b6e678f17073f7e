// The five ways in which limbs may change, each as a comparison of the troupe before and after.
// Only claims use these, so that a yard and a player's action are held to the same words.
import ./cast { Chore, Mood, Who }
import ./troupe { LimbId, Troupe, is_copy }

// The two limbs have changed places, no limb's practice has changed, and the rest are untouched.
pub spec fn is_swap(was: Troupe, now: Troupe, given: LimbId, taken: LimbId) -> Bool {
  now.limbs.size == was.limbs.size
    and max(given, taken) < was.limbs.size
    and now.places[given] == was.places[taken]
    and now.places[taken] == was.places[given]
    and (every id, limb in was.limbs {
      id == given or id == taken or (now.places[id] == was.places[id] and now.limbs[id] == limb)
    })
    and (every id, limb in was.limbs {
      every chore: Chore { now.limbs[id].practice(chore) == limb.practice(chore) }
    })
}

// Two limbs on one wearer have changed sockets, and the rest are where they were. No limb's story
// has changed, so each has the practice, the moods and the lessons left that it had.
pub spec fn is_shift(was: Troupe, now: Troupe, moved: LimbId, other: LimbId) -> Bool {
  now.limbs == was.limbs
    and now.outfits.size == was.outfits.size
    and max(moved, other) < was.limbs.size
    and now.places[moved].socket == was.places[other].socket
    and now.places[other].socket == was.places[moved].socket
    and (every id, place in was.places { now.places[id].wearer == place.wearer })
    and (every id, place in was.places { id == moved or id == other or now.places[id] == place })
    and was.places[moved].wearer == was.places[other].wearer
}

// One limb has gained 1 in one chore, or 2 in its wearer's knack, and the rest are untouched.
pub spec fn is_lesson(was: Troupe, now: Troupe, worker: LimbId, chore: Chore) -> Bool {
  now.places == was.places
    and worker < was.limbs.size
    and (every id, limb in was.limbs { id == worker or now.limbs[id] == limb })
    and (every other: Chore {
      gain = if other != chore {
        0
      } else if was.places[worker].wearer.knack == chore {
        2
      } else {
        1
      }

      now.limbs[worker].practice(other) == was.limbs[worker].practice(other) + gain
    })
}

// One limb has gained a cheery drop, and no practice or other mood, and the rest are untouched.
pub spec fn is_dreaming(was: Troupe, now: Troupe, borrowed: LimbId) -> Bool {
  now.places == was.places
    and borrowed < was.limbs.size
    and (every id, limb in was.limbs { id == borrowed or now.limbs[id] == limb })
    and (every chore: Chore {
      now.limbs[borrowed].practice(chore) == was.limbs[borrowed].practice(chore)
    })
    and (every mood: Mood {
      gain = if mood == :cheery { 1 } else { 0 }
      now.limbs[borrowed].drops(mood) == was.limbs[borrowed].drops(mood) + gain
    })
}

// There's one more creature, in four new limbs that are copies of the parent's, socket for socket.
// The old limbs are untouched, and where they were.
pub spec fn is_budding(was: Troupe, now: Troupe, parent: Who) -> Bool {
  Int(parent) < was.outfits.size
    and now.outfits.size == was.outfits.size + 1
    and now.limbs.size == was.limbs.size + 4
    and was.limbs.is_prefix_of(now.limbs)
    and was.places.is_prefix_of(now.places)
    and every socket, id in now.outfits[was.outfits.size] {
      id >= was.limbs.size
        and is_copy(was.limbs[was.outfits[Int(parent)][socket]], now.limbs[id], parent)
    }
}
