// Every reason for which a creature won't do what it's asked. Each `refusal_to_…` method returns
// one of these, or none if there's nothing in the way, and its action fails with the same one.
import ./anatomy { Build }
import ./cast { Who }
import ./troupe { LimbId }

pub type Refusal =
  | not_hungry
  | too_hungry
  | no_lessons_left
  | same_wearer
  | same_socket
  | out_of_reach(Who, Build)        // It couldn't reach food in the build that it would have.
  | out_of_reach_later(Who, Build)  // Or in the one that it would have once its loan is given back.
  | on_loan(LimbId)                 // The limb has been lent, or is standing in for one that has.
  | already_in_loan(Who)
  | nothing_borrowed
  | no_dream_left
  | unfit_limb
  | no_room
  | too_young
  | too_few_hearts
