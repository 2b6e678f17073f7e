// A yard of creatures who talk by trading limbs. README.md says how the files fit together.
import widgets/dialog
import widgets/toasts
import widgets/tooltips
import ./carrying
import ./game
import ./pottering
import ./reading
import ./saving
import ./shifting
import ./stage
import ./trading
import ./views/album { Album }
import ./views/biography_dialog { BiographyDialog }
import ./views/card { Card }
import ./views/guide_dialog { GuideDialog }
import ./views/masthead { Masthead }
import ./views/minds { Minds }
import ./views/picture { Picture }
import ./views/shift_dialog { ShiftDialog }
import ./views/trade_dialog { TradeDialog }
import ./words/narrator

// These cover every handler, action and task, including any that's added later.

// The saved yard changes only by an action, or by starting over once the player has said yes.
claim never uses Storage.set except [
  saving.save_action,
  saving.save_new_yard,
  saving.remove_save,
  saving.put_aside,
  saving.set_paused,
]

claim before saving.save_new_yard() { dialog.confirm returned true }

// A save is removed only after a yes, and a try at putting it aside. If that failed, the question
// must have warned that it might be erased.
claim before saving.remove_save() { dialog.confirm returned true and saving.put_aside called }

claim before saving.remove_save() {
  saving.put_aside returned true
    or dialog.confirm(detail: guide_dialog.loss_with_erasing) returned true
}

// Nothing in the picture asks for an action, so a drag leaves the saved yard alone.
claim never uses saving.save_action except [
  Card,
  Minds,
  Masthead,
  trade_dialog.SwapButton,
  trade_dialog.LendButton,
  shift_dialog.SocketRow,
  pottering.potter,
]

// The player's only way to swap is to press Swap, and to lend is to press Lend. Each trades the
// pair that was chosen.
claim never uses trading.pair_to_swap except [trade_dialog.SwapButton]
claim never uses trading.pair_to_lend except [trade_dialog.LendButton]

claim before saving.save_action(action, _) {
  if action is :trade(given, taken) {
    any trading.pair_to_swap returned some(pair) { pair == (given, taken) }
  }
}

claim before saving.save_action(action, _) {
  if action is :lend(given, taken) {
    any trading.pair_to_lend returned some(pair) { pair == (given, taken) }
  }
}

claim before saving.save_action(action, _) {
  if action is :trade(given, taken) | :lend(given, taken) {
    any trading.chosen_pair returned some(pair) { pair == (given, taken) }
  }
}

view Page() {
  <div
    class="light page"
    class.has-warning={saving.has_failed}
    role="presentation"
    on.keydown.escape={carrying.cancel()}
  >
    <Masthead/>
    if saving.is_unreadable {
      <p class="alert warning" role="alert">
        if saving.is_fresh_start {
          "Your saved yard couldn’t be read, so this is a new one."
        } else {
          "Your saved yard couldn’t be read, so this is the one that was already open."
        }
      </p>
    }
    if saving.has_failed {
      <p class="unsaved" role="alert">
        "This yard isn’t being saved, so a reload will lose what happens now."
      </p>
    }
    <main>
      <div class="playground">
        <div class="stage">
          <div class="theater">
            <Picture yard={stage.yard}/>
            <p role="status" class="caption">{narration()}</p>
          </div>
          <Minds/>
        </div>
        <Card/>
      </div>
      <Album/>
    </main>
    if trading.draft is some(draft) { <TradeDialog draft={draft}/> }
    if shifting.place is some(place) { <ShiftDialog place={place}/> }
    if reading.limb_id is some(id) { <BiographyDialog id={id}/> }
    if reading.is_guide_open { <GuideDialog on.close={reading.show_guide(false)}/> }
    <dialog.ConfirmDialog/>
    <toasts.ToastList/>
    <tooltips.Tooltips/>
  </div>
}

fn narration() -> Text {
  if pottering.is_dozing {
    return "Everyone has dozed off. Click anywhere to wake them."
  }

  if game.yard.diary.last() is some(note) { return narrator.tell(note.happening) }
  "Five odd creatures live here, and their only way of saying anything is to swap a limb. "
    + "Odo is under a cloud this morning. Try dragging somebody’s arm over to help."
}
