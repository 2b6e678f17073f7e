// The keepsakes, both found and still hidden.
import ../art/curios { KeepsakeShape }
import ../game
import ../reading
import ../rules/keepsakes { Keepsake }

pub view Shelf() {
  <section class="keepsakes">
    <p class="tally">
      if game.yard.finds.size == Keepsake.all.size {
        "You’ve found all {Keepsake.all.size}. Nobody could have done it alone."
      } else {
        "{game.yard.finds.size} of {Keepsake.all.size} found. "
        "No one wearer can teach a limb enough to find them all."
      }
    </p>
    <ul class="shelf">
      for keepsake in Keepsake.all { <Exhibit keepsake={keepsake}/> }
    </ul>
  </section>
}

view Exhibit(keepsake: Keepsake) {
  live find = game.yard.finds.first_where(find => find.keepsake == keepsake)

  <li class.found={@find is not none}>
    <svg viewBox="-44 -44 88 88" aria-hidden="true"><KeepsakeShape keepsake={keepsake}/></svg>
    if @find is some(found) {
      <b>{keepsake.title}</b>
      <small>
        <button class="link" on.click={reading.open(found.limb)}>{found.limb.title()}</button>
        ", on {found.who.title}, day {found.day}"
      </small>
    } else {
      <b>"not found yet"</b>
      <small>"Needs a limb with {keepsake.rank.practice} in {keepsake.chore.activity}"</small>
    }
  </li>
}
