// A neighbor, standing in their garden.
import ../cast { Hairstyle, Resident }
import ./layout { Point }

// `pointing` is the direction of what they envy, in degrees, and is none if they're content.
pub view Neighbor(house: Size, resident: Resident, at: Point, pointing: F64?, is_cheering: Bool) {
  live faces_left = pointing is some(degrees) and degrees.abs() > 90.0

  <g
    class="neighbor"
    data-house={house}
    class.green={pointing is not none}
    class.cheering={is_cheering}
    transform={at.translation()}
  >
    <ellipse class="shadow" cy="41" rx="24" ry="6"/>
    <g
      class="figure"
      style.--skin={resident.skin}
      style.--hair={resident.hair}
      style.--coat={resident.coat}
    >
      <path class="shoes" d="M-13 41q0-7 11-7v7zM13 41q0-7-11-7v7z"/>
      <path class="coat" d="M-18 35q-2-32 18-33q20 1 18 33z"/>
      <Head hairstyle={resident.hairstyle} pointing={pointing}/>
      <Arm
        side={-1.0}
        pointing={if @faces_left { pointing } else { none }}
        is_raised={is_cheering}
      />
      <Arm
        side={1.0}
        pointing={if not @faces_left { pointing } else { none }}
        is_raised={is_cheering}
      />
    </g>
  </g>
}

// An arm held level to the right would seem to point at its owner's own ornament, so it's raised.
view Arm(side: F64, pointing: F64?, is_raised: Bool) {
  live resting = 90.0 - side * (if is_raised { 120.0 } else { 22.0 })
  live degrees = pointing.map(it => if it == 0.0 { -28.0 } else { it }) else @resting

  <g transform="translate({side * 13.0} 12)">
    <g class="arm" transform="rotate({@degrees})">
      <rect class="coat" x="-4" y="-4.5" width="20" height="9" rx="4.5"/>
      if pointing is not none {
        <rect class="skin" x="18" y="-3.5" width="12" height="4.5" rx="2.2"/>
      }
      <circle class="skin" cx="18" r="4.8"/>
    </g>
  </g>
}

view Head(hairstyle: Hairstyle, pointing: F64?) {
  <g transform="translate(0 -17)">
    <BackHair hairstyle={hairstyle}/>
    <circle class="skin" r="22"/>
    if pointing is some(degrees) { <Glare degrees={degrees}/> } else { <Smile/> }
    <FrontHair hairstyle={hairstyle}/>
  </g>
}

view Smile() {
  <path class="line" d="M-12 2q4-5 8 0M4 2q4-5 8 0M-6 10q6 7 12 0"/>
  <path class="cheeks" d="M-14 9h0M14 9h0"/>
}

view Glare(degrees: F64) {
  for x in [-8, 8] {
    <g transform="translate({x} 2)">
      <circle class="eye" r="5.5"/>
      <circle class="pupil" cx="2.4" r="2.6" transform="rotate({degrees})"/>
    </g>
  }
  <path class="line" d="M-14-7l11 4M14-7l-11 4M-6 15q6-6 12 0"/>
}

view BackHair(hairstyle: Hairstyle) {
  match hairstyle {
    :bun => <circle class="hair" cy="-26" r="10"/>
    :bob => <path class="hair" d="M-26 17q-6-43 26-43t26 43z"/>
    :curls => <path
      class="hair"
      d="M-21 13a9 9 0 0 1-6-15a10 10 0 0 1 4-17a11 11 0 0 1 15-9a11 11 0 0 1 16 0a11 11 0 0 1 15 9a10 10 0 0 1 4 17a9 9 0 0 1-6 15z"
    />
    :bald => <path class="hair" d="M-20 8q-13-8-2-20h44q11 12-2 20z"/>
    :cap | :sun_hat => <path class="skin" d="M-21 7a5 5 0 0 1 0-10h42a5 5 0 0 1 0 10z"/>
  }
}

view FrontHair(hairstyle: Hairstyle) {
  match hairstyle {
    :bun => <path class="hair" d="M-22-3q0-20 22-20t22 20q-14-5-22-15q-8 10-22 15z"/>
    :bob => <path class="hair" d="M-22-5q3-19 22-19t22 19q-8-3-12-10q-12 8-32 10z"/>
    :curls => <path
      class="hair"
      d="M-17-15q4-10 17-10t17 10a7 7 0 0 1-11 0a8 8 0 0 1-12 0a7 7 0 0 1-11 0z"
    />
    :bald => <path class="line" d="M-4-22q-1-6 3-8M2-22q2-5 6-5"/>
    :cap => <path class="hair" d="M-22-11q-2-17 20-17q17 0 22 11q11 2 10 6z"/>
    :sun_hat => <path class="hair" d="M-33-11q4-6 15-7q2-15 18-15t18 15q11 1 15 7z"/>
  }
}
