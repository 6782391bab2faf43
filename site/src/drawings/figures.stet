// The people and cars that give a drawing its scale. Each stands at the origin, in meters.

pub type Dress = kandura | abaya | shirt

// Someone who isn't in any shade carries an umbrella.
pub view Walker(dress: Dress, is_in_sun: Bool) {
  <g class="walker {dress.name}">
    <path class="legs" d="M -0.1 0 V -0.8 M 0.1 0 V -0.8"/>
    if dress is :shirt {
      <path class="clothes" d="M -0.22 -0.75 V -1.25 Q 0 -1.55 0.22 -1.25 V -0.75 Z"/>
    } else {
      <path class="clothes" d="M -0.27 -0.08 L -0.2 -1.25 Q 0 -1.55 0.2 -1.25 L 0.27 -0.08 Z"/>
    }
    <path class="hair" d="M -0.19 -1.35 L -0.16 -1.6 A 0.16 0.16 0 0 1 0.16 -1.6 L 0.1 -1.4 Z"/>
    <circle class="face" cx="0.05" cy="-1.54" r="0.11"/>
    if is_in_sun {
      <path class="umbrella" d="M -0.5 -1.9 Q 0.1 -2.6 0.7 -1.9 H 0.22 V -1.1 H 0.18 V -1.9 Z"/>
    }
  </g>
}

pub view Car(color: Literal) {
  <path
    style.fill={color}
    d="M -2.1 -0.25 V -0.85 L -1.7 -1.5 H 0.5 L 1.15 -0.95 L 2 -0.8 L 2.15 -0.25 Z"
  />
  <path
    class="windows"
    d="M -1.8 -0.95 L -1.55 -1.38 H -0.7 V -0.95 Z M -0.58 -0.95 V -1.38 H 0.45 L 0.93 -0.95 Z"
  />
  <circle class="wheel" cx="-1.25" cy="-0.27" r="0.24"/>
  <circle class="wheel" cx="1.35" cy="-0.27" r="0.24"/>
}
