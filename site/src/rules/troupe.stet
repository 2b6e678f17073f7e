// Who wears which limb. The brief's three rules are kept here: no other file can move a limb, make
// one or write in its story.
import json { Json }
import ./anatomy { Build, Socket, can_reach_food }
import ./cast { Chore, Mood, Pattern, Turn, Who, Word }
import ./limb { Entry, Limb, Name, Passage, Points }
import ./refusal { Refusal }

// A limb's position in the troupe's list, which never changes.
pub type LimbId = Size

// The limb in each socket of one body.
pub type Outfit = [LimbId; 4]

pub data Place is Json { wearer: Who, socket: Socket }

// A limb on its wearer, as somebody saw it.
pub data Worn { name: Name, wearer: Who }

pub type Troupe {
  pub readonly limbs: List<Limb>,
  pub readonly places: List<Place>,    // Where each limb is.
  pub readonly outfits: List<Outfit>,  // What each creature wears, in the order of Who's cases.
}
  claim @places.size == @limbs.size and cast.founder_count <= @outfits.size <= Who.all.size
  // Every limb is in a socket of somebody who lives here.
  claim every id, place in @places {
    Int(place.wearer) < @outfits.size and @outfits[Int(place.wearer)][Int(place.socket)] == id
  }
  // Every socket holds a limb, which is nowhere else.
  claim every body, outfit in @outfits {
    every socket, id in outfit {
      id < @places.size and Int(@places[id].wearer) == body and Int(@places[id].socket) == socket
    }
  }
  // Nobody is ever left unable to eat.
  claim every outfit in @outfits { can_reach_food(build_of(@limbs, outfit)) }
  // No two limbs have one name, since that's how the picture, a drag and a link find them.
  // allow(slow-guard): the claims above leave room for only forty limbs.
  claim are_named_apart(@limbs)
  // A limb's story ends with whoever is wearing it.
  claim every id, limb in @limbs { limb.story.last()?.wearer == @places[id].wearer }

pub Troupe is Json

// The kinds of trade, and how each goes down in the stories of the limbs that are given and taken.
pub table Terms | given: Passage | taken: Passage {
  for_keeps     | :swapped       | :swapped
  loan          | :lent          | :standing_in
  giving_back   | :given_back    | :given_back
}

pub Terms is Json

// One limb for another, and how each wearer feels as it lets go.
pub data Swap {
  given: LimbId,
  taken: LimbId,
  word: Word,
  giver_mood: Mood,
  taker_mood: Mood,
  terms: Terms = :for_keeps,
}

fn build_of(limbs: [Limb], outfit: Outfit) -> Build {
  claim every socket, id in outfit { result[socket] == limbs[id].kind() }

  [
    limbs[outfit[0]].kind(),
    limbs[outfit[1]].kind(),
    limbs[outfit[2]].kind(),
    limbs[outfit[3]].kind(),
  ]
}

// It also says that no edition is skipped, which is why the next one's name is always free.
spec fn are_named_apart(limbs: [Limb]) -> Bool {
  every id, limb in limbs {
    (every earlier in 0..id { limbs[earlier].name != limb.name })
      and 1 <= limb.name.edition <= limbs.count(other => other.name.pattern == limb.name.pattern)
  }
}

pub fn Troupe.new() -> Troupe {
  claim result.outfits.size == 5 and result.limbs.size == 20

  Troupe {
    limbs: List.filled_by(20, id => Limb.grown(Pattern.all[id])),
    places: List.filled_by(20, id => Place { wearer: Who.all[id / 4], socket: Socket.all[id % 4] }),
    outfits: [[0, 1, 2, 3], [4, 5, 6, 7], [8, 9, 10, 11], [12, 13, 14, 15], [16, 17, 18, 19]],
  }
}

pub fn Troupe.everyone(self) -> List<Who> { Who.all.filter(who => @has(who)) }

pub fn Troupe.has(self, who: Who) -> Bool { Int(who) < @outfits.size }

pub fn Troupe.outfit(self, who: Who) -> Outfit {
  require @has(who)
  claim every socket, id in result {
    @places[id] == Place { wearer: who, socket: Socket.all[socket] }
  }

  @outfits[Int(who)]
}

pub fn Troupe.build(self, who: Who) -> Build { build_of(@limbs, @outfit(who)) }

pub fn Troupe.wearer(self, id: LimbId) -> Who {
  require id < @limbs.size
  claim @has(result) and @outfits[Int(result)].has(id)

  @places[id].wearer
}

pub fn Troupe.find(self, name: Name) -> LimbId? {
  // A name leads to the limb that has it, and never to another.
  claim every id, limb in @limbs { (result == id) == (limb.name == name) }
  claim if result is some(id) { id < @limbs.size }

  @limbs.find_where(limb => limb.name == name)
}

pub fn Troupe.worn(self, id: LimbId) -> Worn {
  require id < @limbs.size
  claim @locate(result) == id

  Worn { name: @limbs[id].name, wearer: @wearer(id) }
}

// Returns none if the limb is gone, or has moved on to another wearer.
pub fn Troupe.locate(self, worn: Worn) -> LimbId? {
  claim every id, limb in @limbs {
    (result == id) == (limb.name == worn.name and @places[id].wearer == worn.wearer)
  }

  claim if result is some(id) { id < @limbs.size }

  id = try @find(worn.name)
  if @wearer(id) == worn.wearer { id } else { none }
}

// These are in the order of the sockets.
pub fn Troupe.names_on(self, who: Who) -> List<Name> {
  require @has(who)
  claim result.size == 4 and every socket, id in @outfit(who) { result[socket] == @limbs[id].name }

  @outfit(who).map(id => @limbs[id].name)
}

// What the wearer of `given` would look like with `taken` in its place.
pub fn Troupe.build_after(self, given: LimbId, taken: LimbId) -> Build {
  claim every socket, id in @outfit(@wearer(given)) {
    result[socket] == @limbs[if id == given { taken } else { id }].kind()
  }

  place = @places[given]
  var build = @build(place.wearer)
  build[Int(place.socket)] = @limbs[taken].kind()
  build
}

// Returns why the two limbs' wearers wouldn't swap them, or none if they would.
pub fn Troupe.refusal_to_swap(self, given: LimbId, taken: LimbId) -> Refusal? {
  // Two creatures refuse only for the sake of a dinner, and it's the one that would go without.
  spec giver = @places[given].wearer
  spec taker = @places[taken].wearer
  spec giver_eats = can_reach_food(@build_after(given, taken))
  spec taker_eats = can_reach_food(@build_after(taken, given))
  claim (result is none) == (giver != taker and giver_eats and taker_eats)
  claim if result is some(:out_of_reach(who, _)) {
    (who == giver and not giver_eats) or (who == taker and not taker_eats)
  }

  if @wearer(given) == @wearer(taken) { return :same_wearer }

  (giver_build, taker_build) = (@build_after(given, taken), @build_after(taken, given))
  if not can_reach_food(giver_build) { return :out_of_reach(@wearer(given), giver_build) }
  if not can_reach_food(taker_build) { return :out_of_reach(@wearer(taken), taker_build) }
  none
}

pub fn Troupe.swap(edit self, swap: Swap, day: Int) {
  require swap.given < @limbs.size and swap.taken < @limbs.size

  // It's refused only for a limb's own wearer, or for the sake of somebody's dinner.
  claim succeeds
    == (old @wearer(swap.given) != old @wearer(swap.taken)
      and can_reach_food(old @build_after(swap.given, swap.taken))
      and can_reach_food(old @build_after(swap.taken, swap.given)))
  claim if fails { identical(self, old self) }

  // No limb is made or lost, and each keeps its practice, its moods and its story.
  claim @limbs.size == old @limbs.size and @outfits.size == old @outfits.size
  claim every id, was in old @limbs { is_continued(was, @limbs[id]) }
  claim every id, was in old @limbs {
    every chore: Chore { @limbs[id].practice(chore) == was.practice(chore) }
  }

  claim every id, was in old @limbs {
    every mood: Mood { @limbs[id].drops(mood) >= was.drops(mood) }
  }

  // Each takes a drop of its old wearer's mood, and its story says where it went, and why.
  claim if succeeds { is_written_down(old self, self, swap, day) }

  // The two change places, and the rest stay where they are.
  claim if succeeds {
    @places[swap.given] == old @places[swap.taken]
      and @places[swap.taken] == old @places[swap.given]
  }

  claim every id, place in old @places {
    id == swap.given or id == swap.taken or (@places[id] == place and @limbs[id] == old @limbs[id])
  }

  (given, taken, word, terms) = (swap.given, swap.taken, swap.word, swap.terms)
  if @refusal_to_swap(given, taken) is some(refusal) { fail refusal }

  (from, to) = (@places[given], @places[taken])
  (gift, other) = (@limbs[given].name, @limbs[taken].name)
  @limbs[given].hand_over(
    from.wearer,
    to.wearer,
    swap.giver_mood,
    word,
    other,
    day,
    passage: terms.given,
  )
  @limbs[taken].hand_over(
    to.wearer,
    from.wearer,
    swap.taker_mood,
    word,
    gift,
    day,
    passage: terms.taken,
  )
  (@places[given], @places[taken]) = (to, from)
  @outfits[Int(to.wearer)][Int(to.socket)] = given
  @outfits[Int(from.wearer)][Int(from.socket)] = taken

  // The two have the builds that they agreed to, and everyone else has the one it had. Without
  // this, the proof that they can all still eat is slow.
  prove every id, was in old @limbs { @limbs[id].name == was.name }
  prove build_of(@limbs, @outfits[Int(from.wearer)]) == old @build_after(swap.given, swap.taken)
  prove build_of(@limbs, @outfits[Int(to.wearer)]) == old @build_after(swap.taken, swap.given)
  prove every body, outfit in @outfits {
    body == Int(from.wearer)
      or body == Int(to.wearer)
      or build_of(@limbs, outfit) == build_of(old @limbs, old @outfits[body])
  }
}

// What a creature would look like with the limbs in two of its sockets the other way round.
pub fn Troupe.build_shifted(self, who: Who, from: Socket, to: Socket) -> Build {
  require @has(who)
  claim every socket in Socket.all {
    source = if socket == from { to } else if socket == to { from } else { socket }
    result[Int(socket)] == @limbs[@outfit(who)[Int(source)]].kind()
  }

  var build = @build(who)
  build.swap(Int(from), Int(to))
  build
}

// The limbs in two of a creature's sockets change places, which goes in neither's story.
pub fn Troupe.shift(edit self, who: Who, from: Socket, to: Socket) {
  proved require @has(who) and can_reach_food(@build_shifted(who, from, to))
  claim @limbs == old @limbs and @outfits.size == old @outfits.size
  claim every id, was in old @places {
    @places[id]
      == if was == Place { wearer: who, socket: from } {
        Place { wearer: who, socket: to }
      } else if was == Place { wearer: who, socket: to } {
        Place { wearer: who, socket: from }
      } else {
        was
      }
  }

  (moved, other) = (@outfit(who)[Int(from)], @outfit(who)[Int(to)])
  (@places[moved].socket, @places[other].socket) = (to, from)
  @outfits[Int(who)].swap(Int(from), Int(to))
}

// A lesson is worth double in the teacher's knack.
pub fn lesson_points(teacher: Who, chore: Chore) -> Points {
  if teacher.knack == chore { 2 } else { 1 }
}

// The limb's wearer does a chore with it.
pub fn Troupe.teach(edit self, worker: LimbId, chore: Chore, mood: Mood, day: Int) {
  require worker < @limbs.size
  proved require @limbs[worker].lessons_left(@wearer(worker), chore) > 0

  // The practice goes to the limb that did the work, for that chore, and nowhere else.
  spec points = if (old @places[worker]).wearer.knack == chore { 2 } else { 1 }
  claim every id, was in old @limbs {
    every other: Chore {
      gain = if id == worker and other == chore { points } else { 0 }
      @limbs[id].practice(other) == was.practice(other) + gain
    }
  }

  // It counts as one of the wearer's lessons, and the limb soaks up a drop of the wearer's mood.
  spec wearer = (old @places[worker]).wearer
  claim @limbs[worker].story
    == old @limbs[worker].story + [
      Entry { day, wearer, event: :learned(chore, points) },
      Entry { day, wearer, event: :soaked_up(mood) },
    ]

  claim every id, was in old @limbs { id == worker or @limbs[id] == was }
  claim every id, was in old @limbs { is_continued(was, @limbs[id]) }
  claim @places == old @places and @outfits == old @outfits

  teacher = @wearer(worker)
  @limbs[worker].learn(teacher, chore, lesson_points(teacher, chore), mood, day)
}

// The limb's wearer lives a dream with it.
pub fn Troupe.live_dream(edit self, id: LimbId, turn: Turn, day: Int) {
  require id < @limbs.size

  spec wearer = (old @places[id]).wearer
  claim @limbs[id].story
    == old @limbs[id].story + [
      Entry { day, wearer, event: :dreamed(turn) },
      Entry { day, wearer, event: :soaked_up(:cheery) },
    ]

  claim every chore: Chore { @limbs[id].practice(chore) == old @limbs[id].practice(chore) }
  claim every other, was in old @limbs { other == id or @limbs[other] == was }
  claim every other, was in old @limbs { is_continued(was, @limbs[other]) }
  claim @places == old @places and @outfits == old @outfits

  @limbs[id].live_dream(@wearer(id), turn, day)
}

pub fn Troupe.has_room(self) -> Bool { @outfits.size < Who.all.size }

// Adds a baby, who wears copies of the parent's limbs, and returns who it is.
pub fn Troupe.bud(edit self, parent: Who, day: Int) -> Who {
  require @has(parent) and @has_room()

  // There's one more creature and four more limbs, and nobody else's limbs are touched.
  claim Int(result) == old @outfits.size and @outfits.size == old @outfits.size + 1
  claim @limbs.size == old @limbs.size + 4
  claim (old @limbs).is_prefix_of(@limbs) and (old @places).is_prefix_of(@places)
  claim every socket in 0..4 {
    is_copy(@limbs[@outfits[Int(parent)][socket]], @limbs[@outfits[Int(result)][socket]], parent)
  }

  baby = Who.all[@outfits.size]
  first = @limbs.size
  outfit = @outfit(parent)
  for done, socket in Socket.all {
    invariant @limbs.size == first + done and @places.size == first + done
    invariant (old @limbs).is_prefix_of(@limbs) and (old @places).is_prefix_of(@places)
    invariant are_named_apart(@limbs)
    invariant every i in 0..done {
      is_copy(old @limbs[outfit[i]], @limbs[first + i], parent)
        and @limbs[first + i].story.last()?.wearer == baby
        and @places[first + i] == Place { wearer: baby, socket: Socket.all[i] }
    }

    original = @limbs[outfit[Int(socket)]]
    edition = 1 + @limbs.count(limb => limb.name.pattern == original.name.pattern)
    @limbs.push(original.copy_for(baby, parent, edition, day))
    @places.push(Place { wearer: baby, socket })
  }

  @outfits.push([first, first + 1, first + 2, first + 3])
  baby
}

// Its story is the original's, and then only that it budded from that limb, on that parent.
pub spec fn is_copy(original: Limb, other: Limb, parent: Who) -> Bool {
  other.name.pattern == original.name.pattern
    and original.story.is_prefix_of(other.story)
    and other.story.size == original.story.size + 1
    and other.story[original.story.size].event == :budded(parent, original.name)
    and (every chore: Chore { other.practice(chore) == original.practice(chore) })
    and (every mood: Mood { other.drops(mood) == original.drops(mood) })
}

pub spec fn is_written_down(was: Troupe, now: Troupe, swap: Swap, day: Int) -> Bool {
  (given, taken, word, terms) = (swap.given, swap.taken, swap.word, swap.terms)
  is_handed_over(was, now, given, taken, swap.giver_mood, word, terms.given, day)
    and is_handed_over(was, now, taken, given, swap.taker_mood, word, terms.taken, day)
}

spec fn is_handed_over(
  was: Troupe,
  now: Troupe,
  id: LimbId,
  other: LimbId,
  mood: Mood,
  word: Word,
  passage: Passage,
  day: Int,
) -> Bool {
  (from, to) = (was.places[id].wearer, was.places[other].wearer)
  now.limbs[id].story
    == was.limbs[id].story + [
      Entry { day, wearer: from, event: :soaked_up(mood) },
      Entry { day, wearer: to, event: passage.event(from, word, was.limbs[other].name) },
    ]
}

// It's the same limb, and it has forgotten nothing.
pub spec fn is_continued(was: Limb, now: Limb) -> Bool {
  now.name == was.name and was.story.is_prefix_of(now.story)
}

// The brief's rule, in its own words.
pub proof fn has_exactly_one_wearer(troupe: Troupe, id: LimbId) {
  require id < troupe.limbs.size
  claim troupe.has(troupe.wearer(id))
  claim every body, outfit in troupe.outfits { outfit.has(id) == (body == Int(troupe.wearer(id))) }
}
