// The drawings of the ornaments. Each fits a square of 100 units around the origin.
import ../ornament { Ornament }

// Draw this once, for every `Art` on the page to refer to.
pub view Definitions() {
  <svg class="definitions" aria-hidden="true">
    <defs>
      <g id="art-gnome"><Gnome/></g>
      <g id="art-fountain"><Fountain/></g>
      <g id="art-flamingo"><Flamingo/></g>
      <g id="art-duck"><Duck/></g>
      <g id="art-globe"><Globe/></g>
      <g id="art-cat"><Cat/></g>
      <g id="art-toadstool"><Toadstool/></g>
      <g id="art-windmill"><Windmill/></g>
    </defs>
  </svg>
}

pub view Art(ornament: Ornament, size: F64) {
  <use class="art" href="#art-{ornament.name}" transform="scale({size / 100.0})"/>
}

view Gnome() {
  <path fill="#6b4226" d="M-24 47q0-10 12-10h24q12 0 12 10z"/>
  <path fill="#3566c4" d="M-25 39q-3-30 12-36h26q15 6 12 36z"/>
  <circle fill="#ffd2ae" cy="-2" r="17"/>
  <path fill="#fff" d="M-19-2q9 9 19 4q10 5 19-4q3 24-19 36q-22-12-19-36z"/>
  <path fill="#e23b32" d="M-23-7q8-26 27-42q0 16 19 42q-23-6-46 0z"/>
  <circle fill="#f7a08b" cy="1" r="5.5"/>
}

view Fountain() {
  <path
    fill="#5cc4f2"
    d="M0-26q-4-22-20-21q-18 3-17 40q8-26 19-27q12 0 14 26h8q2-26 14-26q11 1 19 27q1-37-17-40q-16-1-20 21z"
  />
  <path fill="#dfe7ee" d="M-6-8h12v44l16 11h-44l16-11z"/>
  <path fill="#dfe7ee" d="M-19-11h38q-3 12-19 12t-19-12z"/>
  <path fill="#c3d2df" d="M-41 13q4 21 41 21t41-21z"/>
  <ellipse fill="#35a9e8" cy="13" rx="41" ry="7"/>
}

view Flamingo() {
  <path fill="none" stroke="#c2467d" stroke-width="4.5" d="M-8 16v31h9M-2 16l12 14-17 4"/>
  <path
    fill="#ff7eb3"
    d="M-42 10q10-26 36-22q12 3 18 9q4-3-3-14q-9-14-2-24q8-11 21-4q7 5 5 14l-9-1q-6-3-3 4q16 20 6 36q-9 14-33 13q-20-1-36-11z"
  />
  <path fill="#ec4f92" stroke="none" d="M-28 7q13-15 33-6q-9 17-33 6z"/>
  <path fill="#3a2e3a" d="M31-39q13 5 9 20q-6-9-13-11z"/>
  <circle fill="#3a2e3a" stroke="none" cx="21" cy="-39" r="2.4"/>
}

view Duck() {
  <path fill="#ff8a2a" d="M28-20q12 1 18-2q-1 14-20 12z"/>
  <path
    fill="#ffd52e"
    d="M-42-2q14 12 36 6q-10-10-7-24q5-19 24-18q21 3 20 24q-1 9-7 15q14 8 12 24q-3 21-37 21q-42 0-41-48z"
  />
  <path fill="#f2b21b" stroke="none" d="M-24 17q16 2 34-1q3 17-14 18q-16 0-20-17z"/>
  <circle fill="#3a2e3a" stroke="none" cx="17" cy="-21" r="3.6"/>
}

view Globe() {
  <path fill="#e9e2d3" d="M-15 14h30l-8 9v12l15 12h-44l15-12v-12z"/>
  <circle fill="#8e54dc" cy="-14" r="32"/>
  <path fill="#6d38b8" stroke="none" d="M29-22a30 30 0 0 1-50 29q38 6 50-29z"/>
  <ellipse fill="#eadbff" stroke="none" rx="10" ry="6" transform="translate(-12 -29) rotate(-38)"/>
}

view Cat() {
  <path fill="#5d6473" d="M14 47q30 0 28-26q-1-12-8-11t-4 10q3 16-16 16z"/>
  <path fill="#5d6473" d="M-30 47q-6-34 12-54h24q18 20 14 54z"/>
  <path fill="#6f7788" d="M-29-46l15 11q8-2 16 0l15-11q3 12 2 24q-2 20-25 20t-25-20q-1-12 2-24z"/>
  <path fill="none" d="M-12 26v21M2 26v21"/>
  <path fill="#ffe680" stroke="none" d="M-22-21q6-8 12 0q-6 6-12 0zM-2-21q6-8 12 0q-6 6-12 0z"/>
  <path fill="#f5b5c4" stroke="none" d="M-10-14h8l-4 5z"/>
}

view Toadstool() {
  <path fill="#fff4dc" d="M-12 0h24q2 22 8 38q0 9-20 9t-20-9q6-16 8-38z"/>
  <path fill="#ff8524" d="M-44 2q4-44 44-44t44 44q0 8-44 8t-44-8z"/>
  <g fill="#fff8e8" stroke="none">
    <circle cx="-21" cy="-13" r="8"/>
    <circle cx="4" cy="-27" r="7"/>
    <circle cx="23" cy="-8" r="8"/>
    <circle cy="-2" r="4"/>
  </g>
}

view Windmill() {
  <path fill="#a5683c" d="M-24 47l10-56q14-18 28 0l10 56z"/>
  <path fill="#5a3821" d="M-7 47v-11q7-10 14 0v11z"/>
  for degrees in [45, 135, 225, 315] {
    <path fill="#2cc5b4" d="M0 0v-44h15v33h-15" transform="translate(0 -10) rotate({degrees})"/>
  }
  <circle fill="#fff4dc" cy="-10" r="5"/>
}
