// Doing a chore with a limb, and what that does to anyone who's standing by.
part of yard

// Returns why the limb's wearer can't do this chore with it now, or none if it can.
pub fn Yard.refusal_to_work(self, worker: LimbId, chore: Chore) -> Refusal? {
  require worker < @troupe.limbs.size

  spec wearer = @troupe.places[worker].wearer
  claim (result is none)
    == (lessons_in(@troupe.limbs[worker].story, wearer, chore) < 3
      and @creatures[Int(wearer)].belly > 0)

  who = @troupe.wearer(worker)
  if @troupe.limbs[worker].lessons_left(who, chore) <= 0 { return :no_lessons_left }
  if @creature(who).belly == 0 { return :too_hungry }
  none
}

pub fn Yard.work(edit self, worker: LimbId, chore: Chore, bystander: Who?) {
  require worker < @troupe.limbs.size
  require if bystander is some(other) { @troupe.has(other) }
  claim succeeds == (old @refusal_to_work(worker, chore) is none)
  claim if succeeds { is_lesson(old @troupe, @troupe, worker, chore) }

  // The limb soaks up the mood that its wearer began in.
  spec wearer = old @troupe.wearer(worker)
  claim if succeeds {
    @troupe.limbs[worker].story.last()
      == Entry { day: old @day(), wearer, event: :soaked_up(old @creatures[Int(wearer)].mood) }
  }

  claim if succeeds {
    @diary.last()?.happening is some(:worked(noted))
      and (noted.who, noted.limb, noted.chore) == (wearer, old @troupe.limbs[worker].name, chore)
  }

  if @refusal_to_work(worker, chore) is some(refusal) { fail refusal }

  who = @troupe.wearer(worker)
  aside = bystander.map(other => @aside_for(other, worker, chore))
  @troupe.teach(worker, chore, @creature(who).mood, @day())
  @creatures[Int(who)].get_hungrier()
  if aside is some(felt) { @feel(felt, who) }

  limb = @troupe.limbs[worker].name
  practice = @troupe.limbs[worker].practice(chore)
  found = keepsakes.next_find(@finds, chore, practice)
  if found is some(keepsake) { @finds.push(Find { keepsake, limb, who, day: @day() }) }

  points = lesson_points(who, chore)
  @pass_moment(:worked(Work { who, limb, chore, points, practice, aside, found }))
}

// It's a pleasure to watch a skilled limb at work, unless that limb has a temper.
fn Yard.aside_for(self, bystander: Who, worker: LimbId, chore: Chore) -> Aside {
  require worker < @troupe.limbs.size

  limb = @troupe.limbs[worker]
  is_graceful = limb.practice(chore) >= Rank.handy.practice and limb.mood() != :grumpy
  if is_graceful { :delighted(bystander) } else { :bothered(bystander) }
}
