// Draws the keepsakes. Each fits a box 80 wide around the origin.
import ../rules/keepsakes { Keepsake }
import ./ground { Spot }

pub table spot_of(keepsake: Keepsake) -> Spot {
  :button => Spot { x: 955.0, y: 356.0, scale: 0.5 }
  :teapot => Spot { x: 600.0, y: 494.0, scale: 0.6 }
  :fossil => Spot { x: 1168.0, y: 330.0, scale: 0.75 }
  :pond   => Spot { x: 735.0, y: 412.0, scale: 1.5 }
  :pear   => Spot { x: 215.0, y: 345.0, scale: 0.85 }
  :kite   => Spot { x: 385.0, y: 70.0, scale: 1.2 }
  :sock   => Spot { x: 245.0, y: 196.0, scale: 0.8 }
  :star   => Spot { x: 40.0, y: 205.0, scale: 0.85 }
  :snail  => Spot { x: 735.0, y: 246.0, scale: 0.6 }
  :frog   => Spot { x: 520.0, y: 350.0, scale: 0.7 }
  :owl    => Spot { x: 150.0, y: 95.0, scale: 0.85 }
  :hill   => Spot { x: 985.0, y: 190.0, scale: 2.2 }
}

pub view KeepsakeShape(keepsake: Keepsake) {
  <g class="keepsake" data-keepsake={keepsake.name}>
    match keepsake {
      :button => {
        <circle class="skin dye-pip" r="25"/>
        <circle class="detail" r="18"/>
        <path class="dots" d="M-6 -6 v0 M6 -6 v0 M-6 6 v0 M6 6 v0"/>
      }
      :teapot => {
        <path class="detail" d="M22 -8 q18 -4 14 10 t-14 10 M-36 -22 q-5 -5 0 -9 t0 -8"/>
        <path class="skin dye-nib" d="M-20 12 Q-32 6 -37 -15 H-30 Q-27 -4 -20 -4Z"/>
        <path class="skin dye-nib" d="M-15 24 A25 23 0 1 1 15 24Z"/>
        <path class="pale" d="M-13 -15 Q0 -27 13 -15Z M0 -29 a4 4 0 1 0 .1 0"/>
        <path class="suckers large" d="M-11 4 v0 M0 11 v0 M11 4 v0"/>
      }
      :fossil => {
        <path class="skin dye-tuppy" d="M-32 28 L-35 -8 L-14 -30 L22 -27 L35 0 L30 28Z"/>
        <path
          class="detail"
          d="M0 0 a4 4 0 0 1 8 0 a9 9 0 0 1 -18 0 a14 14 0 0 1 28 0 a20 20 0 0 1 -30 17 l-6 5 m6 -5 l-9 -1 m9 1 v8"
        />
      }
      :pond => {
        <path class="skin dye-odo" d="M-38 2 Q-36 -14 -6 -13 T38 -2 Q38 15 2 15 T-38 2Z"/>
        <path class="detail faint" d="M-22 2 q5 3 10 0 M-4 8 q5 3 10 0"/>
        <path class="skin dye-mossop" d="M16 -2 l8 -3 a10 5 0 1 0 1 5Z"/>
      }
      :pear => {
        <path class="detail" d="M0 -24 q0 -8 5 -12"/>
        <path
          class="skin dye-fen"
          d="M0 32 C-34 32 -26 2 -14 -8 C-14 -32 14 -32 14 -8 C26 2 34 32 0 32Z"
        />
        <path class="skin dye-mossop" d="M3 -30 q10 -10 20 -2 q-10 9 -20 2Z"/>
      }
      :kite => {
        <path class="detail" d="M-4 16 q-6 16 -16 12 t-16 10"/>
        <path class="skin dye-brack" d="M14 -36 L28 -8 L-4 16 L-12 -22Z"/>
        <path class="pale" d="M14 -36 L8 -15 L-12 -22Z M28 -8 L8 -15 L-4 16Z"/>
      }
      :sock => {
        <path
          class="pale"
          d="M-10 -34 H12 V6 L30 18 a8 8 0 0 1 -9 13 L2 20 L-18 32 a8 8 0 0 1 -9 -13 L-10 6Z"
        />
        <path class="skin dye-wimple" d="M-10 -34 H12 v9 H-10Z M-10 -15 H12 v8 H-10Z"/>
      }
      :star => {
        <path class="detail" d="M0 -40 V-26"/>
        <path
          class="bobble"
          d="M0 -28 L9 -9 L30 -6 L15 8 L19 29 L0 19 L-19 29 L-15 8 L-30 -6 L-9 -9Z"
        />
        <path class="detail" d="M-10 1 q3 3 6 0 M4 1 q3 3 6 0"/>
      }
      :snail => {
        <path class="pale" d="M-34 24 Q-20 14 14 12 V-6 a9 9 0 0 1 18 0 Q34 24 14 24Z"/>
        <path class="detail" d="M20 -14 l-3 -12 M27 -14 l4 -12"/>
        <path class="dots" d="M17 -27 v0 M31 -27 v0"/>
        <circle class="skin dye-dumpkin" cx="-7" cy="-2" r="20"/>
        <path class="detail" d="M-7 -2 a3 3 0 0 1 6 0 a8 8 0 0 1 -16 0 a12 12 0 0 1 22 -6"/>
      }
      :frog => {
        <path
          class="skin dye-mossop"
          d="M-36 24 q-4 -20 14 -16 Q-26 -8 -21 -14 a10 10 0 1 1 17 -3 h8 a10 10 0 1 1 17 3 Q26 -8 22 8 q18 -4 14 16Z"
        />
        <path class="dots" d="M-13 -20 v0 M13 -20 v0"/>
        <path class="detail" d="M-13 -4 q13 9 26 0 M-9 13 v11 M9 13 v11"/>
      }
      :owl => {
        <path class="bark lined" d="M-22 -32 L-10 -24 H10 L22 -32 Q36 32 0 32 T-22 -32Z"/>
        <path class="white" d="M-10 -18 a9 9 0 1 0 .1 0 M10 -18 a9 9 0 1 0 .1 0"/>
        <path class="dots" d="M-9 -9 v0 M9 -9 v0"/>
        <path class="bobble" d="M-4 0 H4 L0 8Z"/>
        <path class="detail faint" d="M-14 14 l4 4 l4 -4 M6 14 l4 4 l4 -4"/>
      }
      :hill => {
        <path class="far-hill" d="M-42 22 C-34 -42 34 -42 42 22Z"/>
        <g class="hill-face">
          <path class="white" d="M-11 -13 a5 5 0 1 0 .1 0 M11 -13 a5 5 0 1 0 .1 0"/>
          <path class="dots" d="M-12 -7 v0 M10 -7 v0"/>
          <path class="detail" d="M-7 3 q7 6 14 0"/>
        </g>
      }
    }
  </g>
}
