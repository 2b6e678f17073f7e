// Draws the yard behind the creatures. Its colors are in scenery.css.
import ./ground
import ./look { berry_level }

pub view Scenery() {
  <Sky/>
  <path class="far-hill" d="M0 230 Q170 150 380 215 T780 200 T1200 190 V340 H0Z"/>
  <path class="near-hill" d="M0 270 Q260 215 560 262 T1200 240 V340 H0Z"/>
  <Fence/>
  <Lawn/>
  <g transform={ground.tree.transform()}><Tree/></g>
  <g transform={ground.bush.transform()}><Bush/></g>
  <g transform={ground.drum.transform()}><Drum/></g>
  <g transform={ground.patch.transform()}><Patch/></g>
  <g transform={ground.rug.transform()}>
    <ellipse class="rug lined" rx="165" ry="36"/>
    <ellipse class="rug-ring" rx="138" ry="27"/>
    <ellipse class="rug-middle" rx="96" ry="16"/>
  </g>
}

view Sky() {
  <rect class="sky" width={ground.width} height="340"/>
  <g class="stars">
    for i in 0..26 {
      <circle cx={300 + i * 347 % 890} cy={14 + i * 61 % 165} r={1.2 + F64(i % 3) * 0.6}/>
    }
  </g>
  <circle class="sun" r="38"/>
  for i, (x, y) in [(470, 80), (800, 130), (1080, 60)] key i {
    <g transform="translate({x} {y})">
      <path
        class="cloud"
        style.animation-delay="{-17 * i}s"
        d="M-60 16 a18 18 0 0 1 8 -34 a28 28 0 0 1 52 -10 a22 22 0 0 1 38 14 a15 15 0 0 1 6 30Z"
      />
    </g>
  }
}

view Fence() {
  <g class="fence">
    <path d="M-5 278 H1205 v9 H-5Z M-5 304 H1205 v9 H-5Z"/>
    for i in 0..30 {
      <path d="M{8 + i * 41} 335 V{266 + i * 7 % 9} l11 -13 l11 13 V335Z"/>
    }
  </g>
}

view Lawn() {
  <path class="lawn" d="M0 326 Q300 316 600 326 T1200 322 V{ground.height} H0Z"/>
  <path class="mown" d="M0 440 Q330 400 640 430 T1200 425 V590 Q900 620 580 598 T0 610Z"/>
  for i in 0..34 {
    <g transform="translate({25 + i * i * 97 % 1151} {400 + i * 131 % 335})">
      if i % 3 == 0 {
        <path class="petals" d="M-4 0 v0 M4 0 v0 M0 -4 v0 M0 4 v0"/>
        <circle class="pollen" r="2.4"/>
      } else {
        <path class="tuft" d="M0 0 l-5 -9 M0 0 v-12 M0 0 l6 -9"/>
      }
    </g>
  }
}

pub view Tree() {
  <ellipse class="shadow" rx="95" ry="13"/>
  <path
    class="bark lined"
    d="M-48 4 Q-26 -20 -27 -110 Q-28 -200 -60 -270 H-20 L2 -230 L30 -280 H62 Q26 -200 27 -110 Q26 -20 52 4Z"
  />
  <path
    class="detail faint"
    d="M-10 -30 q-4 -30 0 -52 M12 -70 q3 -30 -1 -50 M-8 -150 q-6 -22 -2 -40"
  />
  <path
    class="leaves lined"
    d="M-135 -255 a52 52 0 0 1 -10 -92 a62 62 0 0 1 92 -56 a68 68 0 0 1 118 2 a56 56 0 0 1 88 52 a50 50 0 0 1 -4 94 a48 48 0 0 1 -86 12 a58 58 0 0 1 -104 2 a54 54 0 0 1 -94 -14Z"
  />
  <path
    class="detail faint"
    d="M-95 -320 q14 14 30 2 M10 -365 q14 14 30 2 M60 -290 q14 14 30 2 M-30 -275 q14 14 30 2"
  />
}

view Bush() {
  <ellipse class="shadow" cx="10" rx="80" ry="10"/>
  <path class="bark lined" d="M52 3 Q70 -80 48 -170 H66 Q86 -80 72 3Z"/>
  <path
    class="leaves dark lined"
    d="M-72 -158 a24 24 0 0 1 10 -44 a34 34 0 0 1 58 -20 a36 36 0 0 1 64 6 a28 28 0 0 1 34 40 a22 22 0 0 1 -36 18 a34 30 0 0 1 -44 0 a34 30 0 0 1 -44 0 a30 26 0 0 1 -42 0Z"
  />
  for x in [-56, -18, 22] { <g transform="translate({x} {-berry_level})"><Berries/></g> }
}

pub view Berries() {
  <path class="detail" d="M0 -5 V-16"/>
  <circle class="berry" cx="-5" cy="-3" r="5.5"/>
  <circle class="berry" cx="5" cy="-3" r="5.5"/>
  <circle class="berry" cy="5" r="5.5"/>
}

pub view Drum() {
  <ellipse class="shadow" rx="52" ry="9"/>
  <path class="drum-side lined" d="M-40 -58 V-8 a40 11 0 0 0 80 0 V-58Z"/>
  <path class="drum-cord" d="M-38 -52 l11 48 l13 -43 l14 47 l14 -47 l13 43 l11 -48"/>
  <ellipse class="pale" cy="-58" rx="40" ry="11"/>
}

pub view Patch() {
  <path class="soil lined" d="M-95 4 Q-80 -24 -20 -22 Q20 -56 62 -30 Q105 -22 112 4 Q10 24 -95 4Z"/>
  <ellipse class="hole" cx="-22" cy="-4" rx="34" ry="9"/>
  <path class="detail faint" d="M40 -20 h8 M66 -6 h10 M28 0 h7"/>
}
