// The trade that the player is arranging.
import ./game
import ./rules/cast { Who }
import ./rules/troupe { LimbId, Worn }

pub data Draft { speaker: Who, listener: Who, given: LimbId? = none, taken: LimbId? = none }

var started: Draft? = none

// Another tab may change the yard meanwhile, so this leaves out whatever no longer fits it.
pub live draft = still_true(@started)

// Otherwise the dialog would open again by itself, when a new baby took the missing one's name.
task forget_lapsed_draft {
  run while @started is not none and @draft is none

  close()
}

fn still_true(started: Draft?) -> Draft? {
  was = try started
  troupe = game.yard.troupe
  if not troupe.has(was.speaker) or not troupe.has(was.listener) { return none }
  Draft { ..was, given: if_worn(was.given, was.speaker), taken: if_worn(was.taken, was.listener) }
}

fn if_worn(id: LimbId?, who: Who) -> LimbId? {
  if game.yard.troupe.outfit(who).has(try id) { id } else { none }
}

pub fn open(draft: Draft) { @started = draft }

// Offers a limb to whoever its wearer has most to say to.
pub fn offer(given: LimbId) {
  speaker = game.yard.troupe.wearer(given)
  others = game.yard.troupe.everyone().filter(who => who != speaker)
  listener = others.first_where(who => game.yard.word_for(speaker, who) != :hello) else others[0]
  open(Draft { speaker, listener, given })
}

pub fn close() { @started = none }

pub fn choose_listener(listener: Who) {
  if edit @started is some(started) { started.listener = listener }
}

pub fn choose_limb(id: LimbId) {
  wearer = game.yard.troupe.wearer(id)
  if edit @started is some(started) {
    if wearer == started.speaker { started.given = id } else { started.taken = id }
  }
}

fn chosen_pair() -> (Worn, Worn)? {
  troupe = game.yard.troupe
  (troupe.worn(try @draft?.given), troupe.worn(try @draft?.taken))
}

// These have names of their own so that the claims in app.stet can tell a swap from a loan.
fn pair_to_swap() -> (Worn, Worn)? { chosen_pair() }

fn pair_to_lend() -> (Worn, Worn)? { chosen_pair() }

pub fn swap() {
  (given, taken) = pair_to_swap() else return
  close()
  game.play_and_follow(:trade(given, taken), given.name)
}

pub fn lend() {
  (given, taken) = pair_to_lend() else return
  close()
  game.play_and_follow(:lend(given, taken), given.name)
}
