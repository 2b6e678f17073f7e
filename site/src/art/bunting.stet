// Draws the pennants, on two lines that cross the part of the sky where no keepsake turns up and no
// creature at home can reach.
import ../rules/cast { Who }
import ../rules/dreams { Pennant }
import ./ground { Spot }

const pennants_per_line = 15
const pole_x = 490.0
const sag = 22.0

fn line_top(line: Int) -> F64 { 12.0 + 52.0 * F64(line) }

// A line hangs from the pole to the frame's right edge, and `along` goes from 0 to 1.
fn on_line(line: Int, along: F64) -> Spot {
  Spot {
    x: pole_x + (ground.width - pole_x) * along,
    y: line_top(line) + 4.0 * sag * along * (1.0 - along),
  }
}

// Where the pennant hangs that had this many go up before it.
fn peg(index: Int) -> Spot {
  on_line(
    index / pennants_per_line,
    F64(index % pennants_per_line + 1) / F64(pennants_per_line + 1),
  )
}

pub view Bunting(pennants: [Pennant]) {
  if pennants.is_empty() { return }

  <g class="bunting">
    <path class="bark lined" d="M{pole_x - 3.5} 330 V9 h7 V330Z"/>
    <circle class="bobble" cx={pole_x} cy="10" r="7"/>
    for line in 0..pennants.size.ceil_div(pennants_per_line) {
      span = ground.width - pole_x
      <path class="detail" d="M{pole_x} {line_top(line)} q{span / 2.0} {2.0 * sag} {span} 0"/>
    }
    for i, pennant in pennants key pennant.dream {
      <g transform={peg(i).transform()}><PennantShape dreamer={pennant.dream.who}/></g>
    }
  </g>
}

// It hangs down from the origin.
pub view PennantShape(dreamer: Who) {
  <g class="pennant dye-{dreamer.name}">
    <path class="skin" d="M-17 0 H17 L0 40Z"/>
    <path class="suckers large" d="M0 12 v0"/>
  </g>
}
