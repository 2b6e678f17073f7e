// The dialog in which the player arranges a trade, and sees how both sides would come out of it.
import icons { Icon }
import widgets/dialog
import ../art/bodies { FaceIcon }
import ../art/figure { Figure }
import ../art/limbs { LimbIcon }
import ../art/look { Look, berry_level, look_after, look_of }
import ../art/scenery { Berries }
import ../game
import ../rules/anatomy { can_reach_food }
import ../rules/cast { Who }
import ../rules/troupe { LimbId }
import ../trading { Draft }
import ../words/advice
import ./marks { MoodBadge, Talents }

pub view TradeDialog(draft: Draft) {
  live word = game.yard.word_for(draft.speaker, draft.listener)

  <dialog.Dialog class="trade" aria-label="Trade limbs" on.close={trading.close()}>
    <h2>"“{@word.saying},” {draft.speaker.title} would say to {draft.listener.title}"</h2>
    <Listeners draft={draft}/>
    <div class="sides">
      <Side who={draft.speaker} own={draft.given} other={draft.taken}/>
      <Side who={draft.listener} own={draft.taken} other={draft.given}/>
    </div>
    <Verdict draft={draft}/>
  </dialog.Dialog>
}

view Listeners(draft: Draft) {
  <div class="listeners" role="group" aria-label="Who to trade with">
    for who in game.yard.troupe.everyone() if who != draft.speaker {
      <button
        class="plain tile"
        aria-label="Trade with {who.title}"
        aria-pressed={who == draft.listener}
        on.click={trading.choose_listener(who)}
      >
        <FaceIcon who={who} creature={game.yard.creature(who)}/>
        <b>{who.title}</b>
        <small>{game.yard.word_for(draft.speaker, who).saying}</small>
      </button>
    }
  </div>
}

// One creature, which would part with its `own` limb and put on the `other`.
view Side(who: Who, own: LimbId?, other: LimbId?) {
  live look = match (own, other) {
    (some(given), some(taken)) => look_after(game.yard, given, taken)
    else => look_of(game.yard, who)
  }

  <section class="side" class.short={not can_reach_food(@look.build())} aria-label={who.title}>
    <ReachTest look={@look}/>
    <p class="reach">{advice.reach_sum(@look.build())}</p>
    <h3>"{who.title} gives"</h3>
    <div class="offers">
      for id in game.yard.troupe.outfit(who) {
        <Offer id={id} is_chosen={own == id} other={other}/>
      }
    </div>
  </section>
}

view ReachTest(look: Look) {
  live arm = look.joint(look.picking_arm() else :right_arm)

  <svg viewBox="-170 -190 340 204" role="img" aria-label="{look.who.title} reaching for berries">
    <rect class="lawn" x="-170" y="-6" width="340" height="20"/>
    <path class="berry-line" d="M-170 {-berry_level} H170"/>
    <Figure look={look} pose={:reaching}/>
    <g transform="translate({@arm.0 * 1.15} {-berry_level - 6.0})">
      <path class="detail" d="M0 0 V-50"/>
      <Berries/>
    </g>
  </svg>
}

view Offer(id: LimbId, is_chosen: Bool, other: LimbId?) {
  live limb = game.yard.troupe.limbs[id]
  live is_refused = game.yard.is_on_loan(id)
    or (other is some(partner) and game.yard.refusal_to_swap(id, partner) is not none)

  <button
    class="plain tile"
    class.refused={@is_refused}
    aria-label={@limb.name.title()}
    aria-pressed={is_chosen}
    on.click={trading.choose_limb(id)}
  >
    <LimbIcon limb={@limb} lender={game.yard.lender_of(id)}/>
    <Talents limb={@limb}/>
    <b>{@limb.name.title()}</b>
    <small>{advice.uses(@limb.kind())}</small>
    <MoodBadge mood={@limb.mood()}/>
  </button>
}

view Verdict(draft: Draft) {
  live is_agreed = draft.given is some(given)
    and draft.taken is some(taken)
    and game.yard.refusal_to_swap(given, taken) is none
  live is_lendable = draft.given is some(given)
    and draft.taken is some(taken)
    and game.yard.refusal_to_lend(given, taken) is none

  <footer>
    <div role="status" class="verdicts">
      <p class="verdict">
        match (draft.given, draft.taken) {
          (some(given), some(taken)) => "{advice.verdict(game.yard, given, taken)}"
          (some(given), none) => "{advice.ask_for_limb(game.yard, draft.listener, given)}"
          (none, some(taken)) => "{advice.ask_for_limb(game.yard, draft.speaker, taken)}"
          (none, none) => "Choose a limb from each of them."
        }
      </p>
      <p class="lending">
        if @is_lendable and draft.given is some(given) and draft.taken is some(taken) {
          {advice.offer_to_lend(game.yard, given, taken)}
        } else {
          {advice.why_not_lend(game.yard, draft.speaker, draft.listener)}
        }
      </p>
    </div>
    <button on.click={trading.close()}>"Never mind"</button>
    <LendButton is_agreed={@is_lendable}/>
    <SwapButton is_agreed={@is_agreed}/>
  </footer>
}

// These two are views of their own so that the claims in app.stet can name them.
view SwapButton(is_agreed: Bool) {
  <button class="primary" disabled={not is_agreed} on.click={trading.swap()}>
    <Icon name={icons.arrow_left_right}/>
    "Swap"
  </button>
}

view LendButton(is_agreed: Bool) {
  <button disabled={not is_agreed} on.click={trading.lend()}>
    <Icon name={icons.ribbon}/>
    "Lend"
  </button>
}
