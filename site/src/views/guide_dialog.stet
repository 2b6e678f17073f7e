// Says how the yard works, and lets the player start a new one.
import widgets/dialog
import ../game
import ../rules/anatomy { berry_height }
import ../rules/cast { Turn }
import ../rules/limb { lessons_per_wearer }
import ../rules/loan { loan_length }
import ../saving

const loss = "Every baby, keepsake and biography in this one will be gone for good."
pub const loss_with_erasing = loss + " The save that couldn’t be read may be erased too."

pub view GuideDialog(on.close) {
  var is_asking = false

  // The question is put afresh if the save turns unreadable, or is mended, while it's open.
  task ask_to_start_over {
    run while @is_asking
    restart on saving.is_unreadable

    may_erase = saving.needs_erasing_warning()
    is_sure = await dialog.confirm(
      "Start a new yard?",
      detail: if may_erase { loss_with_erasing } else { loss },
      accept: "Start over",
      decline: "Keep this one",
      is_destructive: true,
    )

    if is_sure {
      game.start_over(may_erase)
      await on.close()
    } else {
      @is_asking = false
    }
  }

  <dialog.Dialog class="guide" aria-label="How the yard works" on.close={on.close()}>
    <h2 tabindex="-1" autofocus>"How the yard works"</h2>
    <h3>"Limbs do the learning"</h3>
    <p>
      "Pick a creature and a limb, and teach it to dig, climb or drum. The practice stays in that "
      "limb. Each wearer has only {lessons_per_wearer} lessons to give it in a chore, worth double "
      "in the wearer’s knack, so a masterly limb is one that has been passed around."
    </p>
    <h3>"Limbs do the talking"</h3>
    <p>
      "Drag a limb to a friend, or press “Trade it.” "
      "A trade says whatever needs saying: sorry, there there, thank you, or just hello. The "
      "listener catches the mood of the gift, so choose a sunny one. A limb soaks up a drop of its "
      "wearer’s mood whenever it works or is traded."
    </p>
    <h3>"Dinner comes first"</h3>
    <p>
      "The berries hang {berry_height} notches up. It takes a leg that stands and an arm that grips "
      "to get them, and nobody agrees to a trade that would leave it short. Work makes creatures "
      "hungry, and so does each night."
    </p>
    <h3>"A hoof for an arm?"</h3>
    <p>
      "Press “Move it,” and a creature moves a limb to another of its own sockets, where it changes "
      "places with the one that’s there. That takes a moment, costs no belly and says nothing. It "
      "won’t if it then couldn’t reach the berries."
    </p>
    <h3>"Kindness makes babies"</h3>
    <p>
      "Comfort, thanks and apologies earn both friends a heart, unless the gift is glum. With three "
      "hearts a creature can bud, and the baby has copies of whatever it’s wearing."
    </p>
    <h3>"Dreams need a friend’s limb"</h3>
    <p>
      "Everyone has three dreams, which come true in turn. They need {Turn.first.practice} "
      "practice in its knack, {Turn.second.practice} in the next chore and {Turn.third.practice} "
      "in the last, in a borrowed limb that’s made for that chore. Claws, paws and flippers dig. "
      "Tentacles, twigs, wings and springs climb. Hands, hooves, boots and stilts drum. “Live "
      "the dream” takes a pip of belly, and puts up a pennant for good."
    </p>
    <h3>"Limbs on loan"</h3>
    <p>
      "Press Lend in place of Swap, and the lender wears the friend’s limb as a stand-in. That "
      "settles nothing and earns no heart. A creature can be in one loan at a time. The loan’s "
      "two limbs go on learning but can’t be traded or moved, and neither friend will part with "
      "or move a limb that it’ll need afterward."
    </p>
    <p>
      "“Give it back” is on the borrower’s card, and earns both a heart if a dream came true. "
      "Once {loan_length} more things have happened the loan is due, and they’ll give it back "
      "by themselves."
    </p>
    <p class="muted">
      "Nobody can come to harm, and the yard waits in this browser while you’re away."
    </p>
    <footer>
      <button on.click={@is_asking = true}>"Start a new yard"</button>
      <button class="primary" on.click={on.close()}>"Back to the yard"</button>
    </footer>
  </dialog.Dialog>
}
