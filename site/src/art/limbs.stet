// Draws limbs. Each hangs down from its joint at the origin, and points its toes to the right.
import ../rules/anatomy { Kind }
import ../rules/cast { Who }
import ../rules/limb { Limb, Name, Rank }

// How far a limb of this many notches is drawn from its joint.
pub fn drawn_length(notches: Int) -> F64 { 14.0 + 18.0 * F64(notches) }

// A limb keeps the color of whoever first grew it. The button that fastens it shows its rank, and
// a borrowed one wears its lender's ribbon.
pub view LimbShape(name: Name, rank: Rank, lender: Who?) {
  <g class="limb-shape dye-{name.pattern.grower.name}">
    <Outline kind={name.pattern.kind}/>
    if lender is some(who) { <Ribbon lender={who}/> }
    if rank is :untried | :clumsy {
      <circle class="joint" r="6.5"/>
      <path class="detail" d="M-2 -2 l4 4 m0 -4 l-4 4"/>
    } else {
      <path
        class="joint medal {rank.name}"
        d="M0 11 L-3.5 4.5 L-10.5 3.5 L-5.5 -2 L-6.5 -9 L0 -6 L6.5 -9 L5.5 -2 L10.5 3.5 L3.5 4.5Z"
      />
    }
  </g>
}

// A limb by itself, for a list or a button.
pub view LimbIcon(limb: Limb, lender: Who?) {
  live length = drawn_length(limb.kind().length)

  <svg class="limb-icon" viewBox="-38 -38 76 76" aria-hidden="true">
    <g transform="rotate(-30) translate(-2 {3.0 - @length / 2.0})">
      <LimbShape name={limb.name} rank={limb.best_rank()} lender={lender}/>
    </g>
  </svg>
}

// The bow is off to one side, so that it doesn't hide a short limb, and its pale edge sets it off
// from a limb of its own color.
view Ribbon(lender: Who) {
  bow = "M0 0 L-13 -12 V9Z M0 0 L13 -12 V9Z"

  <g class="ribbon dye-{lender.name}">
    <path class="pale" d="M-9 10 H12 v5 H-9Z"/>
    <g transform="translate(17 12) rotate(75)">
      <path class="hem" d={bow}/>
      <path class="skin" d={bow}/>
      <circle class="skin" r="3.6"/>
    </g>
  </g>
}

view Outline(kind: Kind) {
  match kind {
    :hand => {
      <Tube d="M0 0 Q4 18 0 36 M0 37 l-9 4 M0 37 l-5 11 M0 37 l2 12 M0 37 l9 8"/>
      <circle class="unlined" cy="37" r="6"/>
    }
    :claw => {
      <Tube d="M0 0 V10"/>
      <path class="skin" d="M0 8 C-15 9 -15 28 -5 34 L-2 21 H2 L6 34 C16 27 15 9 0 8Z"/>
    }
    :tentacle => {
      <path
        class="skin"
        d="M-6 0 C-11 18 0 26 -3 42 C-6 56 -2 68 8 68 C16 68 18 58 11 55 C12 62 5 62 5 55 C5 46 11 38 10 26 C9 16 5 10 6 0Z"
      />
      <path class="suckers" d="M0 16 v0 M4 27 v0 M3 38 v0 M1 49 v0"/>
    }
    :twig => {
      <path class="skin" d="M2 28 q3 -14 17 -12 q-1 14 -17 12Z"/>
      <Tube is_thin d="M0 0 L2 28 L-1 50 L-9 63 M-1 50 L1 66 M-1 50 L10 61"/>
    }
    :paw => {
      <path class="skin" d="M-7 0 L-9 16 C-16 22 -14 32 -6 32 H9 C17 32 17 21 9 16 L7 0Z"/>
      <path class="detail" d="M-2 32 v-6 M6 32 v-6"/>
    }
    :flipper => {
      <Tube d="M0 0 V20"/>
      <path class="skin" d="M-5 17 L-9 32 Q-2 28 3 32 Q9 27 15 32 Q20 27 28 31 Q19 18 5 16Z"/>
    }
    :hoof => {
      <path class="skin" d="M-8 0 C-11 14 -2 22 -6 39 H8 C6 26 12 16 8 0Z"/>
      <path class="horn" d="M-7 38 H9 L12 50 H4 L2 45 L1 50 H-8Z"/>
    }
    :boot => {
      <Tube d="M0 0 V26"/>
      <path class="skin" d="M-8 24 H8 V36 Q22 37 22 46 V50 H-8Z"/>
      <path class="pale" d="M-10 22 H10 V29 H-10Z M-8 46 H22 V50 H-8Z"/>
    }
    :spring => {
      <Tube is_thin d="M0 0 V9 l9 4 l-18 6 l18 6 l-18 6 l18 6 l-9 5"/>
      <path class="skin" d="M-11 50 q0 -9 12 -9 t13 9Z"/>
    }
    :stilt => {
      <Tube is_thin d="M0 0 L-5 33 L0 64 M-8 65 H15 M0 64 l11 -6"/>
      <circle class="skin" cx="-5" cy="33" r="5"/>
    }
    :wing => {
      <path
        class="skin"
        d="M3 0 C14 12 14 36 4 52 Q-3 48 -3 41 Q-12 42 -12 31 Q-21 30 -18 19 Q-22 8 -5 0Z"
      />
      <path class="detail" d="M-3 41 L2 28 M-12 31 L-3 20 M-18 19 L-8 13"/>
    }
  }
}

// A line of color with an inked edge, which is a wider line underneath.
view Tube(d: Str, is_thin: Bool = false) {
  <g class="tube" class.thin={is_thin}>
    <path class="edge" d={d}/>
    <path class="core" d={d}/>
  </g>
}
