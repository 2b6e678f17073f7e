// Draws bodies and faces. The origin is between the hips.
import ../rules/cast { Mood, Who }
import ../rules/creature { Creature, Shape }

pub table shoulder_width(shape: Shape) -> F64 {
  :mound => 43.0
  :pear  => 30.0
  :dome  => 42.0
  :block => 38.0
  :drop  => 38.0
}

table eye_level(shape: Shape) -> F64 {
  :pear => -72.0
  :drop => -44.0
  else  => -50.0
}

pub view Body(who: Who, creature: Creature) {
  <g class="body dye-{who.name}">
    <Trunk shape={creature.shape}/>
    <g class="face" transform="translate(0 {eye_level(creature.shape)})">
      <Eyes shape={creature.shape} mood={creature.mood}/>
      <Mouth mood={creature.mood}/>
    </g>
  </g>
}

// A body without its limbs, for a list or a button.
pub view FaceIcon(who: Who, creature: Creature) {
  <svg class="face-icon" viewBox="-58 -112 116 124" aria-hidden="true">
    <Body who={who} creature={creature}/>
  </svg>
}

view Trunk(shape: Shape) {
  match shape {
    :mound => {
      <path class="pale" d="M14 -74 l3 -14 h7 l-1 17Z"/>
      <path class="toadstool" d="M6 -88 q4 -16 17 -14 t13 18Z"/>
      <path class="skin" d="M-12 -76 q-14 -4 -15 -20 q15 1 15 20Z"/>
      <path
        class="skin"
        d="M-44 -6 C-54 -50 -30 -78 0 -78 C30 -78 54 -50 44 -6 C40 8 -40 8 -44 -6Z"
      />
      <path class="detail faint" d="M-30 -16 l2 -6 l3 6 M22 -14 l2 -6 l3 6 M-4 -9 l2 -6 l3 6"/>
    }
    :pear => {
      <path class="detail" d="M0 -96 q-2 -10 -11 -11 M0 -96 q1 -9 0 -14 M0 -96 q4 -9 12 -9"/>
      <path
        class="skin"
        d="M-34 -12 C-42 -40 -24 -50 -24 -72 C-24 -105 24 -105 24 -72 C24 -50 42 -40 34 -12 C28 10 -28 10 -34 -12Z"
      />
      <ellipse class="tummy" cy="-20" rx="19" ry="17"/>
    }
    :dome => {
      <path
        class="skin"
        d="M-42 0 C-50 -60 -28 -84 0 -84 C28 -84 50 -60 42 0 q-7 10 -14 2 q-7 9 -14 1 q-7 9 -14 0 q-7 9 -14 0 q-7 8 -14 -1 q-7 8 -14 -2Z"
      />
      <path class="suckers large" d="M-27 -64 v0 M-19 -73 v0 M28 -18 v0 M-28 -15 v0 M20 -10 v0"/>
    }
    :block => {
      <path
        class="pale"
        d="M-30 -72 q-12 -12 -6 -26 q5 14 20 22Z M30 -72 q12 -12 6 -26 q-5 14 -20 22Z"
      />
      <rect class="skin" x="-38" y="-78" width="76" height="82" rx="19"/>
      <path class="detail faint" d="M-20 -15 h40 M-16 -7 h32"/>
    }
    :drop => {
      <path
        class="skin"
        d="M6 -96 C6 -74 40 -60 40 -28 C40 -2 20 6 0 6 C-20 6 -40 -2 -40 -28 C-40 -58 -18 -80 6 -96Z"
      />
      <circle class="bobble" cx="9" cy="-100" r="7"/>
    }
  }
}

view Eyes(shape: Shape, mood: Mood) {
  match shape {
    :dome => <g transform="translate(0 -3) scale(1.7)"><Eye x={0.0} mood={mood}/></g>
    :drop => {
      <Eye x={-17.0} mood={mood}/>
      <Eye x={17.0} mood={mood}/>
      <g transform="translate(0 -16) scale(.8)"><Eye x={0.0} mood={mood}/></g>
    }
    :pear => {
      <Eye x={-10.0} mood={mood}/>
      <Eye x={10.0} mood={mood}/>
    }
    :mound | :block => {
      <Eye x={-15.0} mood={mood}/>
      <Eye x={15.0} mood={mood}/>
    }
  }
}

// This is drawn as a right eye, and mirrored for a left one, so that lids slant the right way.
view Eye(x: F64, mood: Mood) {
  <g transform="translate({x} 0) scale({if x < 0.0 { -1 } else { 1 }} 1)">
    <g class="eye">
      <circle class="white" r="9"/>
      <circle class="pupil" cy={if mood == :glum { 3 } else { 1 }} r="4.2"/>
      <circle class="glint" cx="1.4" cy="-0.4" r="1.4"/>
      match mood {
        :cheery => {}
        :calm => <path class="lid" d="M-8.5 -3 A9 9 0 0 1 8.5 -3Z"/>
        :grumpy => <path class="lid" d="M-9 0 A9 9 0 0 1 7 -5.6Z"/>
        :glum => <path class="lid" d="M-7 -5.6 A9 9 0 0 1 8.9 1.4Z"/>
      }
    </g>
  </g>
}

view Mouth(mood: Mood) {
  match mood {
    :cheery => <path class="open-mouth" d="M-8 16 h16 q0 10 -8 10 t-8 -10Z"/>
    :calm => <path class="detail" d="M-6 19 q6 5 12 0"/>
    :grumpy => <path class="detail" d="M-9 21 l4.5 -3 l4.5 3 l4.5 -3 l4.5 3"/>
    :glum => <path class="detail" d="M-7 24 q7 -7 14 0"/>
  }
}
