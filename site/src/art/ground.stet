// Where things are in the picture of the yard.
import ../rules/cast { Chore, Who }

pub const width = 1200.0
pub const height = 750.0

// A place to stand. Things that are further back are drawn smaller.
pub data Spot { x: F64, y: F64, scale: F64 = 1.0 }

pub const rug = Spot { x: 600.0, y: 505.0 }
pub const bush = Spot { x: 400.0, y: 375.0, scale: 0.85 }
pub const tree = Spot { x: 130.0, y: 375.0, scale: 0.85 }
pub const drum = Spot { x: 830.0, y: 375.0, scale: 0.85 }
pub const patch = Spot { x: 1070.0, y: 375.0, scale: 0.85 }

// A dream is acted out larger than life, with its own tree, drum or patch of soil.
pub table dream(chore: Chore) -> Spot {
  :dig or :drum => Spot { x: 615.0, y: 530.0, scale: 1.5 }
  :climb        => Spot { x: 750.0, y: 520.0, scale: 1.5 }
}

pub table home(who: Who) -> Spot {
  :mossop  => Spot { x: 295.0, y: 545.0 }
  :tansy   => Spot { x: 905.0, y: 550.0 }
  :odo     => Spot { x: 165.0, y: 700.0 }
  :brack   => Spot { x: 600.0, y: 706.0 }
  :wimple  => Spot { x: 1035.0, y: 700.0 }
  :pip     => Spot { x: 385.0, y: 706.0 }
  :nib     => Spot { x: 815.0, y: 706.0 }
  :dumpkin => Spot { x: 120.0, y: 476.0, scale: 0.9 }
  :fen     => Spot { x: 1080.0, y: 476.0, scale: 0.9 }
  :tuppy   => Spot { x: 615.0, y: 385.0, scale: 0.85 }
}

// Where a thought bubble floats, from its thinker's feet. It has to keep off the neighbors' names:
// Odo and Nib have one on their right, and Odo and Wimple have one overhead.
pub fn thought_spot(who: Who, crown: F64) -> Spot {
  Spot {
    x: if who is :odo | :nib { -58.0 } else { 58.0 },
    y: if who is :odo | :wimple { max(crown + 8.0, -158.0) } else { crown + 8.0 },
  }
}

// Where the noise is written when something befalls a creature at home, well inside the frame. It's
// overhead, but Odo and Wimple have a name there, so theirs is at their feet.
pub fn noise_spot(who: Who) -> Spot {
  spot = home(who).moved(0.0, if who is :odo | :wimple { -24.0 } else { -185.0 })
  Spot { ..spot, x: spot.x.clamp(200.0, width - 200.0) }
}

pub fn Spot.transform(self) -> Text { "translate({@x} {@y}) scale({@scale})" }

pub fn Spot.moved(self, right: F64, down: F64) -> Spot {
  Spot { ..self, x: @x + right, y: @y + down }
}
