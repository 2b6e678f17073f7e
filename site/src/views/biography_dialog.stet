// One limb's life so far.
import icons { Icon }
import widgets/dialog
import ../art/limbs { LimbIcon }
import ../game
import ../reading
import ../rules/biography { Chapter }
import ../rules/cast { Chore, Mood }
import ../rules/limb { Limb, Name }
import ../rules/troupe { LimbId }
import ../words/biographer
import ./marks { MoodBadge, Skill }

pub view BiographyDialog(id: LimbId) {
  live limb = game.yard.troupe.limbs[id]
  live place = game.yard.troupe.places[id]

  <dialog.Dialog class="biography" aria-label="Biography" on.close={reading.close()}>
    <nav aria-label="Other limbs">
      <button class="ghost icon" aria-label="Previous limb" on.click={reading.turn(-1)}>
        <Icon name={icons.chevron_left}/>
      </button>
      <span>"Limb {id + 1} of {game.yard.troupe.limbs.size}"</span>
      <button class="ghost icon" aria-label="Next limb" on.click={reading.turn(1)}>
        <Icon name={icons.chevron_right}/>
      </button>
      <button id="close-biography" class="ghost end" autofocus on.click={reading.close()}>
        "Close"
      </button>
    </nav>
    <div class="frontispiece">
      <LimbIcon limb={@limb} lender={game.yard.lender_of(id)}/>
      <div>
        <h2>"The life of {@limb.name.title()}"</h2>
        <p class="whereabouts">
          "A {@limb.kind().noun}, now serving as {@place.wearer.title}’s "
          "{@place.socket.title.lower_ascii()}."
        </p>
        <p><MoodBadge mood={@limb.mood()}/>" {biographer.habit(@limb.mood())}"</p>
        for find in game.yard.finds if find.limb == @limb.name key find.keepsake {
          <p class="find">"On day {find.day} it found {find.keepsake.title}."</p>
        }
      </div>
    </div>
    <Totals limb={@limb}/>
    <Chapters limb={@limb}/>
  </dialog.Dialog>
}

view Totals(limb: Limb) {
  <div class="totals">
    <dl>
      for chore in Chore.all {
        <dt>{chore.activity}</dt>
        <dd><Skill practice={limb.practice(chore)}/></dd>
      }
    </dl>
    <ul class="drops" aria-label="Moods that it has soaked up">
      for mood in Mood.all {
        <li class="mood-{mood.name}"><b>"{limb.drops(mood)}"</b>" {biographer.essence(mood)}"</li>
      }
    </ul>
  </div>
}

view Chapters(limb: Limb) {
  live chapters = biography.chapters(limb)
  live inherited = biography.inherited_count(@chapters)

  <ol class="chapters">
    for i, chapter in @chapters key i {
      <ChapterRow chapter={chapter} is_inherited={i < @inherited}/>
    }
  </ol>
}

view ChapterRow(chapter: Chapter, is_inherited: Bool) {
  <li class="dye-{chapter.opening.wearer.name}" class.inherited={is_inherited}>
    <h3>
      "{biographer.heading(chapter)} "
      <small>
        "from day {chapter.opening.day}"
        if is_inherited { ", in a memory from before it was copied" }
      </small>
    </h3>
    <p>
      {biographer.tell_opening(chapter)}
      match chapter.opening.event {
        :budded(_, original) => { " It’s a copy of " <LimbLink name={original}/> "." }
        :arrived(_, _, other) | :given_back(_, _, other) | :stood_in(_, other) => {
          " " <LimbLink name={other}/> " went the other way."
        }
        :lent(_, stand_in) => { " " <LimbLink name={stand_in}/> " stood in for it." }
        else => {}
      }
    </p>
    <p class="stay">{biographer.tell_stay(chapter)}</p>
    for i, told in biographer.tell_dreams(chapter) key i { <p class="dreamed">{told}</p> }
  </li>
}

// The link goes away with the page that it's on, so the focus moves to a button that stays.
view LimbLink(name: Name) {
  <button
    class="link"
    on.click={
      reading.open(name)
      Window.focus("close-biography")
    }
  >
    {name.title()}
  </button>
}
