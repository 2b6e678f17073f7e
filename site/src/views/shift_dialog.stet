// The dialog in which the player moves a limb to another of its wearer's sockets.
import widgets/dialog
import ../art/limbs { LimbIcon }
import ../game
import ../rules/anatomy { Socket }
import ../rules/happening { Shift }
import ../rules/troupe { Place }
import ../shifting
import ../words/advice

pub view ShiftDialog(place: Place) {
  live name = game.yard.troupe.names_on(place.wearer)[Int(place.socket)].title()
  live shifts = Socket.all
    .filter(socket => socket != place.socket)
    .map(socket => game.yard.shift_between(place.wearer, place.socket, socket))

  <dialog.Dialog class="shift" aria-label="Move a limb" on.close={shifting.close()}>
    <h2>"Where should {@name} go?"</h2>
    <p class="muted">
      "It’s {place.wearer.title}’s {place.socket.title.lower_ascii()} now, "
      "and will change places with the limb that you choose."
    </p>
    // A limb that another tab puts here gets a new button, so it takes no press meant for the old.
    <ul class="sockets">
      for shift in @shifts key shift { <SocketRow shift={shift}/> }
    </ul>
    <footer><button on.click={shifting.close()}>"Never mind"</button></footer>
  </dialog.Dialog>
}

view SocketRow(shift: Shift) {
  live id = game.yard.troupe.outfit(shift.who)[Int(shift.to)]
  live limb = game.yard.troupe.limbs[@id]
  live refusal = game.yard.refusal_to_shift(shift.who, shift.from, shift.to)

  <li>
    <button
      class="plain tile"
      class.refused={@refusal is not none}
      disabled={@refusal is not none}
      aria-label="{shift.to.title}, with {shift.other.title()}"
      aria-describedby={if @refusal is none { none } else { "why-not-{shift.to.name}" }}
      on.click={shifting.confirm(shift)}
    >
      <LimbIcon limb={@limb} lender={game.yard.lender_of(@id)}/>
      <b>{shift.to.title}</b>
      <span>{shift.other.title()}</span>
      <small>{advice.describe(@limb.kind())}</small>
    </button>
    if @refusal is some(refusal) {
      <p id="why-not-{shift.to.name}">{advice.why_not_shift(game.yard, refusal)}</p>
    }
  </li>
}
