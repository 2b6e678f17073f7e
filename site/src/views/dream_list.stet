// The dreams that have come true, with the latest first.
import ../art/bunting { PennantShape }
import ../game
import ../reading
import ../rules/cast { Turn }
import ../rules/happening { day_of }
import ../words/reveries { wording }

pub view DreamList() {
  <p class="tally">
    "{game.yard.pennants.size} of {Turn.all.size * game.yard.creatures.size} dreams come true. "
    "Each takes a limb on loan from a friend."
  </p>
  <ul class="dreams">
    for pennant in game.yard.pennants.reversed() key pennant.dream {
      <li>
        <svg viewBox="-22 -3 44 46" aria-hidden="true">
          <PennantShape dreamer={pennant.dream.who}/>
        </svg>
        <b>"{pennant.dream.who.title} got to {wording(pennant.dream)}"</b>
        <small>
          <button class="link" on.click={reading.open(pennant.limb)}>{pennant.limb.title()}</button>
          ", lent by {pennant.lender.title}, day {day_of(pennant.moment)}"
        </small>
      </li>
    }
  </ul>
}
