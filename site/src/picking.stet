// Which creature and limb the player has picked, and so sees on the card.
import ./game
import ./rules/anatomy { Socket }
import ./rules/cast { Who }
import ./rules/troupe { LimbId }

var picked = Who.tansy
pub var socket = Socket.left_arm

// A baby that was picked may be gone, if a new yard has been started since.
pub live who = if game.yard.troupe.has(@picked) { @picked } else { Who.mossop }
pub live limb_id = game.yard.troupe.outfit(@who)[Int(@socket)]

pub fn pick(creature: Who) { @picked = creature }

pub fn pick_limb(id: LimbId) {
  place = game.yard.troupe.places[id]
  (@picked, @socket) = (place.wearer, place.socket)
}

pub fn reset() { (@picked, @socket) = (Who.tansy, Socket.left_arm) }
