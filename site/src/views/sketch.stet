// Draws a sign from its words: where it's made and with what face, the hand, and the movement.
import ../rules/description { Description, Part }
import ../rules/pictures { Face, Hand, Motion, Picture, Spot }
import ../state

pub view Sketch(description: Description) {
  live hand: Hand? = if picture_of(description, :handshape) is some(:hand(it)) { it } else { none }
  live spot: Spot? = if picture_of(description, :location) is some(:spot(it)) { it } else { none }
  live motion: Motion? = if picture_of(description, :movement) is some(:motion(it)) {
    it
  } else {
    none
  }

  live face: Face? = if picture_of(description, :expression) is some(:face(it)) { it } else { none }

  <svg class="sketch" viewBox="0 6 250 112" aria-hidden="true">
    <Signer face={@face}/>
    if @spot is some(spot) {
      <path class="leader" d="M{spot.x + 12} {spot.y}Q118 {spot.y} 134 66"/>
      <Marker spot={spot}/>
    }
    <g transform="translate(168 66)">
      if @hand is some(hand) {
        <g class="motion-{(@motion else :still).name}"><HandShape hand={hand}/></g>
      } else {
        <Blank/>
      }
    </g>
    <g transform="translate(222 64)">
      if @motion is some(motion) { <path class="arrow" d={motion.arrow}/> } else { <Blank/> }
    </g>
  </svg>
}

fn picture_of(description: Description, part: Part) -> Picture? {
  state.glossary.picture(part, description.words(part))
}

// The drawing of one term by itself.
pub view Glyph(picture: Picture?) {
  <svg class="glyph" viewBox="-45 -45 90 90" aria-hidden="true">
    match picture {
      some(:hand(hand)) => <g transform="translate(3 4)"><HandShape hand={hand}/></g>
      some(:spot(spot)) => <g transform="scale(0.78) translate(-64 -63)">
        <Signer face={none}/>
        <Marker spot={spot}/>
      </g>
      some(:motion(motion)) => <path class="arrow" transform="scale(1.7)" d={motion.arrow}/>
      some(:face(face)) => <g transform="scale(1.2) translate(-60 -46)"><Head face={face}/></g>
      none => <Blank/>
    }
  </svg>
}

view Signer(face: Face?) {
  <path class="shirt" d="M10 122Q10 96 46 91H74Q110 96 110 122Z"/>
  <path class="skin" d="M50 74V91Q60 101 70 91V74Z"/>
  <Head face={face}/>
}

view Head(face: Face?) {
  <path class="skin" d="M34 44A5 7 0 1 0 34 58M86 44A5 7 0 1 1 86 58"/>
  <ellipse class="skin" cx="60" cy="48" rx="27" ry="32"/>
  <path class="hair" d="M32 45Q27 11 60 11T88 45Q85 27 72 22Q50 19 40 28Q34 34 32 45Z"/>
  <path class="eyes" d="M49 46V47M71 46V47"/>
  <path class="feature" d="M60 50 58 57H61"/>
  if face is some(shown) {
    <path class="feature" data-face={shown.name} d="{shown.brows}{shown.mouth}"/>
  }
}

view Marker(spot: Spot) {
  <circle class="marker" data-spot={spot.name} cx={spot.x} cy={spot.y} r="9.5"/>
}

// Each finger is a light stroke on a wider dark one, which gives it an outline.
view HandShape(hand: Hand) {
  palm = if hand.is_in_profile() {
    "M-2-8H14V12Q14 20 10 24V32H-5V22Q2 8-2-8Z"
  } else {
    "M-15-8H15V12Q15 20 9 24V32H-9V24Q-15 20-15 12Z"
  }

  <g class="hand" data-hand={hand.name}>
    <path class="finger-edge" d={hand.behind}/>
    <path class="palm-edge" d={palm}/>
    <path class="finger" d={hand.behind}/>
    <path class="palm" d={palm}/>
    <path class="finger-edge" d={hand.in_front}/>
    <path class="finger" d={hand.in_front}/>
  </g>
}

// This stands for a term that has no drawing yet.
view Blank() { <circle class="blank" r="15"/> }
