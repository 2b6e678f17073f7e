// The row of buttons under the picture, with one for each thing that somebody wishes for.
import icons { Icon }
import ../game
import ../picking
import ../rules/actions
import ../rules/wishes { Wish }
import ../trading { Draft }
import ../words/advice
import ./marks { wish_icon }

pub view Minds() {
  live all = wishes.wishes(game.yard)

  <section class="minds" aria-label="On their minds" tabindex="-1">
    <h2>"On their minds"</h2>
    for wish in @all key wish {
      <button
        class="dye-{wish.owner().name}"
        disabled={wish is :dream(loan) and game.yard.refusal_to_dream(loan.borrower) is not none}
        on.click={attend_to(wish)}
      >
        <Icon name={wish_icon(wish)}/>
        {advice.tell_wish(game.yard, wish)}
      </button>
    }
    if @all.is_empty() {
      <p>"Nothing at all. It’s a good moment to teach a chore."</p>
    }
  </section>
}

fn attend_to(wish: Wish) {
  picking.pick(wish.owner())
  match wish {
    :say(speaker, listener, _) => trading.open(Draft { speaker, listener })
    :eat(who) => game.play(:feed(who))
    :bud(who) => game.play(actions.budding(game.yard, who))
    :dream(loan) => game.play(actions.dreaming(game.yard, loan))
    :give_back(loan) => game.play(actions.giving_back(game.yard, loan))
  }
}
