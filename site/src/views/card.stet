// The card beside the yard, from which the player looks after one creature.
import icons { Icon }
import widgets/tabs
import ../art/bodies { FaceIcon }
import ../art/limbs { LimbIcon }
import ../game
import ../picking
import ../reading
import ../rules/actions
import ../rules/anatomy { Socket }
import ../rules/cast { Chore }
import ../rules/creature { full_belly, hearts_to_bud }
import ../rules/dreams { made_for }
import ../rules/loan { Loan }
import ../shifting
import ../trading
import ../words/advice
import ../words/prospects
import ../words/reveries { wording }
import ./marks { MoodBadge, Pips, Skill, Talents, chore_icon }

pub view Card() {
  <aside class="care" aria-label="Look after a creature">
    <tabs.Tabs
      id="roster"
      class="roster"
      aria-label="Creatures"
      items={game.yard.troupe.everyone()}
      selected={picking.who}
      on.select={picking.pick(value)}
    >
      view label(who) {
        <FaceIcon who={who} creature={game.yard.creature(who)}/>
        <span>{who.title}</span>
      }
    </tabs.Tabs>
    <tabs.Panel id="roster" class="care-panel">
      <Portrait/>
      <Outfit/>
      <PickedLimb/>
      if game.yard.loan_of(picking.who) is some(loan) { <LoanNote loan={loan}/> }
      <DreamNote/>
    </tabs.Panel>
  </aside>
}

view Portrait() {
  live creature = game.yard.creature(picking.who)
  live is_full = game.yard.refusal_to_eat(picking.who) is not none
  live can_bud = game.yard.refusal_to_bud(picking.who) is none

  <header>
    <h2>{picking.who.title}</h2>
    <MoodBadge mood={@creature.mood}/>
    <small>
      if @creature.birth is some(birth) { <span>"Budded from {birth.parent.title}"</span> }
      <span>"Has a knack for {picking.who.knack.activity}"</span>
    </small>
  </header>
  <div class="needs">
    <div class="need">
      <Pips class="belly" label="Belly" count={@creature.belly} most={full_belly}/>
      <button disabled={@is_full} on.click={game.play(:feed(picking.who))}>
        <Icon name={icons.cherry}/>
        if @is_full { "Full" } else { "Feed" }
      </button>
    </div>
    <div class="need">
      <Pips class="hearts" label="Hearts" count={@creature.hearts} most={hearts_to_bud}/>
      <button
        class.primary={@can_bud}
        disabled={not @can_bud}
        on.click={game.play(actions.budding(game.yard, picking.who))}
      >
        <Icon name={icons.sprout}/>
        "Bud"
      </button>
    </div>
    <small class="budding">{advice.budding(game.yard, picking.who)}</small>
  </div>
}

view Outfit() {
  <div class="outfit" role="group" aria-label="Limbs">
    for socket in Socket.all {
      id = game.yard.troupe.outfit(picking.who)[Int(socket)]
      limb = game.yard.troupe.limbs[id]
      <button
        class="plain tile"
        aria-label="{limb.name.title()}, {socket.title}"
        aria-pressed={socket == picking.socket}
        on.click={picking.pick_limb(id)}
      >
        <LimbIcon limb={limb} lender={game.yard.lender_of(id)}/>
        <Talents limb={limb}/>
        <b>{limb.name.title()}</b>
        <small>{socket.title}</small>
      </button>
    }
  </div>
}

view PickedLimb() {
  live limb = game.yard.troupe.limbs[picking.limb_id]

  <header class="picked-limb">
    <h3>{@limb.name.title()}</h3>
    <MoodBadge mood={@limb.mood()}/>
    <small>
      <span>{advice.describe(@limb.kind())}</span>
      <span class="made-for">"Made for {made_for(@limb.kind()).activity}"</span>
    </small>
  </header>
  <ul class="chores">
    for chore in Chore.all { <ChoreRow chore={chore}/> }
  </ul>
  <div class="limb-buttons">
    <button class="primary" on.click={trading.offer(picking.limb_id)}>
      <Icon name={icons.arrow_left_right}/>
      "Trade it"
    </button>
    <button on.click={shifting.open(picking.limb_id)}><Icon name={icons.shuffle}/>"Move it"</button>
    <button on.click={reading.open(@limb.name)}><Icon name={icons.book_open}/>"Biography"</button>
  </div>
}

view ChoreRow(chore: Chore) {
  <li data-chore={chore.name}>
    <button
      disabled={game.yard.refusal_to_work(picking.limb_id, chore) is not none}
      on.click={game.play(:work(game.yard.troupe.worn(picking.limb_id), chore))}
    >
      <Icon name={chore_icon(chore)}/>
      {chore.verb}
    </button>
    <Skill practice={game.yard.troupe.limbs[picking.limb_id].practice(chore)}/>
    <small>{advice.next_lesson(game.yard, picking.limb_id, chore)}</small>
  </li>
}

view LoanNote(loan: Loan) {
  <section class="loan dye-{loan.lender.name}" aria-label="Loan">
    <p>
      <span>{advice.tell_loan(game.yard, loan)}</span>" "
      <span class="term">{advice.tell_term(loan, game.yard.moment)}</span>
    </p>
    if loan.borrower == picking.who {
      <button on.click={game.play(actions.giving_back(game.yard, loan))}>
        <Icon name={icons.undo_2}/>
        "Give it back"
      </button>
    }
  </section>
}

view DreamNote() {
  <section class="dream" aria-label="Dream">
    if game.yard.dream_of(picking.who) is some(dream) {
      <h3>"{picking.who.title}’s {dream.turn.name} dream is to {wording(dream)}."</h3>
      if game.yard.has_dream_in_reach(picking.who)
          and game.yard.borrowing(picking.who) is some(loan) {
        <div class="in-reach">
          <p class="prospects">{prospects.tell(game.yard, dream)}</p>
          <button
            class="primary"
            disabled={game.yard.refusal_to_dream(picking.who) is not none}
            on.click={game.play(actions.dreaming(game.yard, loan))}
          >
            <Icon name={icons.sparkles}/>
            "Live the dream"
          </button>
        </div>
      } else {
        <p class="dream-need">{prospects.tell_need(dream)}</p>
        <p class="prospects">{prospects.tell(game.yard, dream)}</p>
      }
    } else {
      <h3>"{picking.who.title} has no dream left. All three have come true."</h3>
    }
  </section>
}
