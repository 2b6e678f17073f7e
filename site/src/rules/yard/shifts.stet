// Move it, by which a creature shifts a limb to another of its own sockets.
part of yard

// The shift between two of a creature's sockets, with the limbs that are in them now.
pub fn Yard.shift_between(self, who: Who, from: Socket, to: Socket) -> Shift {
  require @troupe.has(who)

  names = @troupe.names_on(who)
  Shift { who, moved: names[Int(from)], from, to, other: names[Int(to)] }
}

// Returns why the limbs in two of a creature's sockets can't change places, or none if they can.
pub fn Yard.refusal_to_shift(self, who: Who, from: Socket, to: Socket) -> Refusal? {
  require @troupe.has(who)

  // It's refused only for a limb that's on loan, or for the sake of its dinner, now or later.
  claim (result is none)
    == (from != to
      and not @is_on_loan(@troupe.outfit(who)[Int(from)])
      and not @is_on_loan(@troupe.outfit(who)[Int(to)])
      and can_reach_food(@troupe.build_shifted(who, from, to))
      and every loan in @loans {
        if loan.binds(who) {
          can_reach_food(loan.build_shifted_later(@troupe, who, from, to))
        }
      })

  // The dialog for Move it has words for just these reasons.
  claim if result is some(refusal) {
    refusal is :same_socket | :on_loan(_) | :out_of_reach(_, _) | :out_of_reach_later(_, _)
  }

  if from == to { return :same_socket }

  (moved, other) = (@troupe.outfit(who)[Int(from)], @troupe.outfit(who)[Int(to)])
  if @is_on_loan(moved) { return :on_loan(moved) }
  if @is_on_loan(other) { return :on_loan(other) }

  now = @troupe.build_shifted(who, from, to)
  if not can_reach_food(now) { return :out_of_reach(who, now) }

  later = (try @loan_of(who)).build_shifted_later(@troupe, who, from, to)
  if can_reach_food(later) { none } else { :out_of_reach_later(who, later) }
}

pub fn Yard.shift(edit self, who: Who, from: Socket, to: Socket) {
  require @troupe.has(who)
  claim succeeds == (old @refusal_to_shift(who, from, to) is none)

  spec outfit = old @troupe.outfit(who)
  claim if succeeds {
    is_shift(old @troupe, @troupe, outfit[Int(from)], outfit[Int(to)])
  }

  claim if succeeds {
    @diary.last()?.happening == :shifted(old @shift_between(who, from, to))
  }

  claim is_unruffled(old self, self)

  if @refusal_to_shift(who, from, to) is some(refusal) { fail refusal }

  shift = @shift_between(who, from, to)
  @troupe.shift(who, from, to)
  prove every loan in @loans { can_be_given_back(@troupe, loan) } by {
    outlasts_shift(old @troupe, @troupe, who, from, to, loan)
  }

  @pass_moment(:shifted(shift))
}

// No heart, debt or loan has changed, and only the night has changed any mood or belly.
pub spec fn is_unruffled(was: Yard, now: Yard) -> Bool {
  now.debts == was.debts
    and now.loans == was.loans
    and changes_only_bellies_and_moods(was, now)
    and is_night_as_usual(was, now, none)
}
