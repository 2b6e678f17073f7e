// Sorts a limb's story into chapters, with one for each stay on a wearer.
import ./cast { Chore, Mood, Who }
import ./limb { Entry, Limb }

// The first entry says how the limb came to this wearer, and the rest is what happened there.
pub data Chapter { opening: Entry, rest: List<Entry> = [], is_over: Bool = false }

fn opens_chapter(entry: Entry) -> Bool {
  match entry.event {
    :grew | :budded(_, _) | :arrived(_, _, _) => true
    :lent(_, _) | :stood_in(_, _) | :given_back(_, _, _) => true
    :learned(_, _) | :soaked_up(_) | :dreamed(_) => false
  }
}

// A lesson, a drop of a mood or a dream, which a limb picks up during a stay.
spec fn is_picked_up(entry: Entry) -> Bool {
  entry.event is :learned(_, _) | :soaked_up(_) | :dreamed(_)
}

pub fn chapters(limb: Limb) -> List<Chapter> {
  // A biography leaves nothing out, makes nothing up, and keeps the order.
  claim result.flat_map(chapter => [chapter.opening] + chapter.rest) == limb.story

  // A new chapter begins just where the limb came to a wearer.
  claim every i, chapter in result {
    (i == 0 or not is_picked_up(chapter.opening)) and chapter.rest.all(is_picked_up)
  }

  // Every stay is over but the last.
  claim every i, chapter in result { chapter.is_over == (i < result.size - 1) }

  var done = List<Chapter>()
  var current = Chapter { opening: limb.story.first() else return [] }
  for entry in limb.story[1..] {
    if opens_chapter(entry) {
      current.is_over = true
      done.push(current)
      current = Chapter { opening: entry }
    } else {
      current.rest.push(entry)
    }
  }

  done.push(current)
  done
}

pub fn Chapter.practice(self, chore: Chore) -> Int { @rest.sum(entry => entry.practice(chore)) }

pub fn Chapter.drops(self, mood: Mood) -> Int {
  @rest.count(entry => entry.event == :soaked_up(mood))
}

// How many of the first chapters really happened to the limb that this one is a copy of.
pub fn inherited_count(all: [Chapter]) -> Int {
  all.find_last_where(chapter => chapter.opening.event is :budded(_, _)) else 0
}

// Everyone who has worn this very limb, once each.
pub fn wearers(limb: Limb) -> List<Who> {
  all = chapters(limb)
  own = all[inherited_count(all)..]
  Who.all.filter(who => own.any(chapter => chapter.opening.wearer == who))
}
