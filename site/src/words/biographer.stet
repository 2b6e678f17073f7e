// Puts a limb's chapters into sentences.
import ../rules/biography { Chapter }
import ../rules/cast { Chore, Mood, Word }
import ../rules/dreams { Dream }
import ./reveries { wording }

pub fn heading(chapter: Chapter) -> Text {
  wearer = chapter.opening.wearer.title
  match chapter.opening.event {
    :lent(_, _) => "On loan to {wearer}"
    :stood_in(_, _) => "A stand-in with {wearer}"
    else => "With {wearer}"
  }
}

pub fn tell_opening(chapter: Chapter) -> Text {
  wearer = chapter.opening.wearer.title
  match chapter.opening.event {
    :budded(parent, _) => "Budded on {wearer}, when {parent.title} had a baby."
    :arrived(from, word, _) =>
      "Went from {from.title} to {wearer}, in a trade that said “{word.saying}.”"
    :lent(from, _) => "Lent by {from.title} to {wearer}, in a trade that said “{Word.lend.saying}.”"
    :stood_in(from, _) => "Went from {from.title} to {wearer}, to stand in for a limb on loan."
    :given_back(from, word, _) =>
      "Went back from {from.title} to {wearer}, when a loan ended with “{word.saying}.”"
    else => "Grew on {wearer}, longer ago than anyone can remember."
  }
}

pub fn tell_stay(chapter: Chapter) -> Text {
  lessons = Chore.all
    .filter(chore => chapter.practice(chore) > 0)
    .map(chore => "{chore.activity} (+{chapter.practice(chore)})")
  moods = Mood.all
    .filter(mood => chapter.drops(mood) > 0)
    .map(mood => "{chapter.drops(mood).with_noun("drop", "drops")} of {essence(mood)}")

  var sentences = List<Text>()
  if not lessons.is_empty() { sentences.push("Practiced {listing(lessons)}.") }
  if not moods.is_empty() { sentences.push("Soaked up {listing(moods)}.") }
  if not sentences.is_empty() { return sentences.join(" ") }
  if chapter.is_over { "Nothing rubbed off on it here." } else { "Still settling in." }
}

pub fn tell_dreams(chapter: Chapter) -> List<Text> {
  chapter.rest.filter_map(entry => {
    :dreamed(turn) = entry.event else return none
    dream = Dream { who: entry.wearer, turn }
    "On day {entry.day} it made {dream.who.title}’s dream come true, which was to {wording(dream)}."
  })
}

pub table essence(mood: Mood) -> Str {
  :cheery => "cheer"
  :calm   => "calm"
  :grumpy => "temper"
  :glum   => "gloom"
}

pub table habit(mood: Mood) -> Str {
  :cheery => "It waves at everything."
  :calm   => "It sways, even when there’s no wind."
  :grumpy => "It twitches, and means it."
  :glum   => "It droops, and would rather not discuss it."
}

// Joins words as in "a, b and c".
pub fn listing(words: [Text], last_by: Str = "and") -> Text {
  if words.size < 2 { return words.join("") }
  "{words[..words.size - 1].join(", ")} {last_by} {words[words.size - 1]}"
}
