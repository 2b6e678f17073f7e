// A limb is its story. Its practice and its moods are added up from that, so they can't be left
// behind on a wearer.
import json { Json }
import ./anatomy { Kind }
import ./cast { Chore, Mood, Pattern, Turn, Who, Word }

// One wearer can give one limb only this many lessons in a chore.
pub const lessons_per_wearer = 3

// How good a limb is at a chore, and the practice that it takes to get there.
pub table Rank | practice: Int {
  untried      | 0
  clumsy       | 1
  handy        | 5
  deft         | 10
  masterly     | 15
}

pub fn rank_of(practice: Int) -> Rank {
  Rank.all.last_where(rank => rank.practice <= practice) else :untried
}

pub type Points = Int where 1 <= it <= 2

// A limb that a founder grew is the first edition of its pattern, and its copies are later ones.
pub data Name is Json { pattern: Pattern, edition: Size = 1 }

pub type Event =
  | grew
  | budded(parent: Who, original: Name)
  | arrived(from: Who, word: Word, in_exchange_for: Name)
  | learned(chore: Chore, points: Points)
  | soaked_up(mood: Mood)
  | lent(from: Who, stand_in: Name)
  | stood_in(from: Who, lent: Name)
  | given_back(from: Who, word: Word, in_exchange_for: Name)
  | dreamed(turn: Turn)

pub Event is Json

// The ways in which a trade can bring a limb to a new wearer.
pub type Passage = swapped | lent | standing_in | given_back

pub fn Passage.event(self, from: Who, word: Word, other: Name) -> Event {
  // The claims about a swap's story are stated by way of this, so it has one of its own.
  claim (self == :swapped) == (result == :arrived(from, word, other))

  match self {
    :swapped => :arrived(from, word, other)
    :lent => :lent(from, other)
    :standing_in => :stood_in(from, other)
    :given_back => :given_back(from, word, other)
  }
}

pub data Entry is Json { day: Int, wearer: Who, event: Event }

pub type Limb { pub readonly name: Name, pub readonly story: List<Entry> }
  // No wearer gives it more than three lessons in a chore, however often it comes back.
  claim every teacher in Who.all {
    every chore in Chore.all { lessons_in(@story, teacher, chore) <= 3 }
  }

pub Limb is Json

pub spec fn lessons_in(story: [Entry], teacher: Who, chore: Chore) -> Int {
  story.count(
    entry => entry.wearer == teacher and entry.event is :learned(taught, _) and taught == chore
  )
}

pub fn Name.title(self) -> Text {
  numerals = ["", "", " II", " III", " IV", " V", " VI", " VII", " VIII", " IX", " X"]
  suffix: Text = numerals.get(@edition) else " {@edition}"
  "{@pattern.title}{suffix}"
}

pub fn Entry.practice(self, chore: Chore) -> Int {
  match @event {
    :learned(learned, points) if learned == chore => points
    else => 0
  }
}

// A founder's limb starts with two drops of its mood, so that one bad day doesn't change it.
pub fn Limb.grown(pattern: Pattern) -> Limb {
  grew = Entry { day: 1, wearer: pattern.grower, event: :grew }
  drop = Entry { ..grew, event: :soaked_up(pattern.mood) }
  Limb { name: Name { pattern }, story: [grew, drop, drop] }
}

pub fn Limb.kind(self) -> Kind { @name.pattern.kind }

pub fn Limb.practice(self, chore: Chore) -> Int {
  // It's the sum of the limb's lessons in that chore, whoever gave them.
  claim result
    == @story.count(entry => entry.event == :learned(chore, 1))
      + 2 * @story.count(entry => entry.event == :learned(chore, 2))

  @story.sum(entry => entry.practice(chore))
}

// Its rank in whichever chore it's best at.
pub fn Limb.best_rank(self) -> Rank {
  rank_of(Chore.all.map(chore => @practice(chore)).max() else 0)
}

pub fn Limb.drops(self, mood: Mood) -> Int {
  // The claims about moods are all stated by way of this, so it has one of its own.
  claim result == @story.count(entry => entry.event is :soaked_up(drop) and drop == mood)

  @story.count(entry => entry.event == :soaked_up(mood))
}

// The mood of which it has soaked up most. A tie goes to the sunnier one.
pub fn Limb.mood(self) -> Mood {
  claim every other: Mood { @drops(other) <= @drops(result) }
  claim every other: Mood {
    if Int(other) < Int(result) { @drops(other) < @drops(result) }
  }

  var strongest = Mood.cheery
  if @drops(:calm) > @drops(strongest) { strongest = :calm }
  if @drops(:grumpy) > @drops(strongest) { strongest = :grumpy }
  if @drops(:glum) > @drops(strongest) { strongest = :glum }
  strongest
}

pub fn Limb.lessons_left(self, teacher: Who, chore: Chore) -> Int {
  claim result == 3 - lessons_in(@story, teacher, chore)

  lessons_per_wearer - @story.count(entry => entry.wearer == teacher and entry.practice(chore) > 0)
}

// Every change to a limb comes through here, so nothing is ever taken out of its story.
fn Limb.remember(edit self, entry: Entry) {
  proved require if entry.event is :learned(chore, _) { @lessons_left(entry.wearer, chore) > 0 }
  claim @name == old @name and @story == old @story + [entry]
  claim every chore: Chore {
    @practice(chore) == old @practice(chore) + entry.practice(chore)
  }

  @story.push(entry)
}

// Work leaves its practice in a limb, and a drop of the worker's mood too.
pub fn Limb.learn(edit self, teacher: Who, chore: Chore, points: Points, mood: Mood, day: Int) {
  proved require @lessons_left(teacher, chore) > 0

  @remember(Entry { day, wearer: teacher, event: :learned(chore, points) })
  @remember(Entry { day, wearer: teacher, event: :soaked_up(mood) })
}

// A dream leaves a drop of cheer in a limb, and no practice.
pub fn Limb.live_dream(edit self, dreamer: Who, turn: Turn, day: Int) {
  @remember(Entry { day, wearer: dreamer, event: :dreamed(turn) })
  @remember(Entry { day, wearer: dreamer, event: :soaked_up(:cheery) })
}

// A limb takes a drop of its old wearer's mood with it.
pub fn Limb.hand_over(
  edit self,
  from: Who,
  to: Who,
  mood: Mood,
  word: Word,
  other: Name,
  day: Int,
  passage: Passage = :swapped,
) {
  @remember(Entry { day, wearer: from, event: :soaked_up(mood) })
  @remember(Entry { day, wearer: to, event: passage.event(from, word, other) })
}

// A copy remembers all that the original does.
pub fn Limb.copy_for(self, baby: Who, parent: Who, edition: Size, day: Int) -> Limb {
  claim result.name == Name { pattern: @name.pattern, edition }
  claim result.story == @story + [Entry { day, wearer: baby, event: :budded(parent, @name) }]
  claim every chore: Chore { result.practice(chore) == @practice(chore) }
  claim every mood: Mood { result.drops(mood) == @drops(mood) }

  budded = Entry { day, wearer: baby, event: :budded(parent, @name) }
  Limb { name: Name { ..@name, edition }, story: @story + [budded] }
}
