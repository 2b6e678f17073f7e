// The album under the yard, which has the keepsakes, the dreams, the limbs and the diary.
import widgets/tabs
import ../game
import ../rules/happening { day_of, time_of_day }
import ../words/narrator
import ./dream_list { DreamList }
import ./register { Register }
import ./shelf { Shelf }

table Section | title: Str {
  keepsakes   | "Keepsakes"
  dreams      | "Dreams"
  limbs       | "Every limb"
  diary       | "Diary"
}

pub view Album() {
  var section = Section.keepsakes

  <div class="album">
    <tabs.Tabs
      id="album"
      aria-label="Album"
      items={Section.all}
      selected={@section}
      on.select={@section = value}
    >
      view label(section) { {section.title} }
    </tabs.Tabs>
    <tabs.Panel id="album" class="album-panel">
      match @section {
        :keepsakes => <Shelf/>
        :dreams => <DreamList/>
        :limbs => <Register/>
        :diary => <Diary/>
      }
    </tabs.Panel>
  </div>
}

view Diary() {
  if game.yard.diary.is_empty() {
    <p class="tally">"Nothing has happened yet. Give them a moment."</p>
  }
  <ol class="diary">
    for note in game.yard.diary.reversed() {
      <li>
        <small>"Day {day_of(note.moment)}, {time_of_day(note.moment).name}"</small>
        <span>{narrator.tell(note.happening)}</span>
      </li>
    }
  </ol>
}
