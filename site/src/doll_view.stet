// Draws the doll, dancing on the end of a springy board.
import math { pi }
import ./doll { Doll, Limbs }
import ./leg { bone_length }
import ./player
import ./scribble { Hit }

const board_top = 440.0
const standing_hip_height = 132.0

pub view Stage() {
  <svg
    class="stage"
    viewBox="0 0 360 500"
    role="img"
    aria-label="A wooden doll, {if player.is_playing { "dancing" } else { "waiting" }}"
  >
    <Backdrop/>
    <path
      class="rod"
      d="M{180.0 + player.dancer.sway.value} {250.0 + player.dancer.crouch.value}L30 206"
    />
    <Curtain/>
    <g transform="translate(360 0) scale(-1 1)"><Curtain/></g>
    <path class="arch" d="M14 500V172a166 166 0 0 1 332 0V500"/>
    <g transform="translate(180 {board_top + player.dancer.board.value})">
      <Puppet doll={player.dancer}/>
      <g transform="rotate({-0.2 * player.dancer.board.value})">
        <path class="board" d="M-122 0H200v17H-122a8 8 0 0 1 0-17z"/>
        <path class="board-edge" d="M-127 13H200v5H-121z"/>
      </g>
      for ripple in player.ripples { <Sparks hit={ripple.hit}/> }
    </g>
  </svg>
}

// Sparks fly from the foot that has landed, in the ink of the scribble that it's dancing.
view Sparks(hit: Hit) {
  size = if hit.footfall == :heel { 1.0 } else { 0.6 }
  side = if doll.side_of(hit) == 0 { 1.0 } else { -1.0 }

  <g transform="translate({52.0 * side} -2) scale({size * side} {size})">
    <path class="sparks" style.color={hit.ink.color} d="M30-4l26-6M26-20l22-17M14-32l10-22"/>
  </g>
}

view Backdrop() {
  <radialGradient id="limelight" cy="0.62" r="0.62">
    <stop offset="0" stop-color="#ffe2a0" stop-opacity="0.42"/>
    <stop offset="1" stop-color="#ffe2a0" stop-opacity="0.04"/>
  </radialGradient>
  <path d="M14 500V172a166 166 0 0 1 332 0V500z" fill="url(#limelight)" stroke="none"/>
}

view Curtain() {
  <path class="curtain" d="M14 500V172A166 166 0 0 1 180 6C150 70 70 96 34 290q16 110 14 210z"/>
  <path class="folds" d="M140 13C90 70 46 130 28 286M88 36C50 90 30 170 21 286M26 302q8 100 5 196"/>
  <path class="kerchief" d="M14 286l21-2l2 11l-23 4z"/>
}

fn degrees(radians: F64) -> Text { (radians * 180.0 / pi).to_fixed(1) }

view Puppet(doll: Doll) {
  sway = doll.sway.value
  hip_height = standing_hip_height - doll.crouch.value

  <g transform="translate({sway} {-hip_height})">
    <LegView limbs={doll.sides[0]} hip_out={sway} hip_height={hip_height}/>
    <g transform="scale(-1 1)">
      <LegView limbs={doll.sides[1]} hip_out={-sway} hip_height={hip_height}/>
    </g>
    <g transform="rotate({-0.6 * sway})">
      <g transform="translate(0 -100) rotate({degrees(doll.nod.value)})">
        <Head hat_lift={doll.hat.value}/>
      </g>
      <Body/>
      <ArmView limbs={doll.sides[0]}/>
      <g transform="scale(-1 1)"><ArmView limbs={doll.sides[1]}/></g>
    </g>
  </g>
}

view LegView(limbs: Limbs, hip_out: F64, hip_height: F64) {
  pose = leg.bend(limbs.foot, hip_out, hip_height)

  <g transform="translate(16 0)">
    <g transform="rotate({degrees(-pose.thigh)})">
      <g transform="translate(0 {bone_length}) rotate({degrees(pose.thigh - pose.shin)})">
        <path class="stocking" d="M-9 0q-2 24 3 62h12q5-38 3-62z"/>
        <path class="stripes" d="M-9 20h18M-8 33h16M-7 46h14"/>
      </g>
      <path class="breeches" d="M-14 0a14 14 0 0 1 28 0l-3 61a11 11 0 0 1-22 0z"/>
      <circle class="pin" cy={bone_length} r="3.5"/>
    </g>
    <g
      class="foot"
      transform="translate({pose.ankle_out} {pose.ankle_down}) rotate({degrees(limbs.foot.tilt.value)})"
    >
      <path class="clog" d="M-9-7h17q8 9 20 7q7-1 11-5q2 16-7 21H8l-2-4l-3 4h-13q-3-12 1-23z"/>
      <circle class="pin" r="2.5"/>
    </g>
  </g>
}

view ArmView(limbs: Limbs) {
  <g transform="translate(35 -84) rotate({degrees(-0.2 - limbs.arm.value)})">
    <g transform="translate(0 46) rotate({degrees(-limbs.forearm.value)})">
      <path class="wood" d="M-7 0l2 40h10l2-40z"/>
      <ellipse class="wood" cy="46" rx="8.5" ry="10"/>
    </g>
    <path class="shirt" d="M-11 0a11 11 0 0 1 22 0l-2 46a9 9 0 0 1-18 0z"/>
    <circle class="pin" r="3.5"/>
    <circle class="pin" cy="46" r="3"/>
  </g>
}

view Body() {
  <path class="breeches" d="M-29-24h58l2 22q-31 16-62 0z"/>
  <path class="shirt" d="M-30-92q30-14 60 0l-3 68h-54z"/>
  <path
    class="waistcoat"
    d="M-31-93l15-5L0-62l16-36l15 5q-6 40 0 72l-20 9L0-22l-11 10l-20-9q6-32 0-72z"
  />
  <path class="kerchief" d="M-14-101q14 7 28 0l-9 13l7 16l-12-9l-12 9l7-16z"/>
  for button in 0..3 { <circle class="pin" cy={-55 + 12 * button} r="3"/> }
}

view Head(hat_lift: F64) {
  <rect class="wood" x="-7" y="-10" width="14" height="16"/>
  <circle class="wood" cx="-31" cy="-34" r="6"/>
  <circle class="wood" cx="31" cy="-34" r="6"/>
  <ellipse class="wood" cy="-36" rx="31" ry="32"/>
  <path class="hair" d="M-31-40a31 30 0 0 1 62 0q-9-4-13-14q-22 9-39 1q-3 9-10 13z"/>
  for side in [-1, 1] {
    <circle class="cheek" cx={side * 18} cy="-26" r="6.5"/>
    <ellipse class="eye" cx={side * 11} cy="-38" rx="3" ry="4"/>
  }
  <path class="smile" d="M-10-21q10 10 20 0"/>
  <ellipse class="nose" cy="-30" rx="4.5" ry="4"/>
  <g transform="translate(3 {-59.0 - hat_lift}) rotate({7.0 - hat_lift})">
    <path class="feather" d="M17-8q4-32 26-40q2 24-22 42z"/>
    <path class="hat" d="M-24 0l3-27q21-9 42 0l3 27z"/>
    <path class="waistcoat" d="M-24 0l1-11h46l1 11z"/>
    <ellipse class="hat" rx="40" ry="5.5"/>
  </g>
}
