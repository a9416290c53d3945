// The creatures. Each is drawn facing right, with its feet at the origin.
import ../rules/creatures { Species }

pub view Figure(species: Species) {
  <ellipse class="shadow" rx="15" ry="3.5"/>
  match species {
    :alpaca => <Alpaca/>
    :vicuna => <Vicuna/>
    :viscacha => <Viscacha/>
    :fox => <Fox/>
    :herder => <Herder/>
  }
}

// A creature by itself, to go beside its name.
pub view Portrait(species: Species) {
  <svg class="portrait" viewBox="-27 -48 54 54" aria-hidden="true"><Figure species={species}/></svg>
}

view Alpaca() {
  <g class="figure">
    <path class="fleece" d="M-11-10v9q2 2 5 0v-9M4-10v9q2 2 5 0v-9"/>
    <path
      class="fleece"
      d="M-13-21q2-5 7-4q4-3 8 0q5-2 8 2q5 3 2 8q0 6-6 6q-4 3-8 0q-5 2-8-1q-5-1-4-6q-5-3 1-5z"
    />
    <g class="head">
      <path
        class="fleece"
        d="M4-22q-1-6 1-12q-2-3 1-5l0-6l4 4l3-4l1 6q2 1 2 3q5 1 4 4q-1 3-7 3q1 6-1 11"
      />
      <circle class="eye" cx="13" cy="-35" r="1.2"/>
      <path class="tassel" d="M5-27l8 1M5.5-41l-2 4"/>
    </g>
  </g>
}

view Vicuna() {
  <g class="figure">
    <path class="legs" d="M-10-17l-2 8l1 9M-7-16l1 16M5-16l-1 16M8-17l2 17"/>
    <path class="cinnamon" d="M-12-23q8-4 18-1q6 2 4 7q-3 4-10 2q-6-1-10 0q-4-2-3-5l-3 2q0-4 4-5z"/>
    <g class="head">
      <path class="cinnamon" d="M5-23q4-6 4-15l-2-8l4 5l2-5l1 6l6 3q1 3-2 3l-5 0q0 9-3 16"/>
      <circle class="eye" cx="13.5" cy="-37.5" r="1.1"/>
    </g>
    <path class="white" d="M11-24q2 7-2 13l-1-3l-2 2q-1-7 5-12z"/>
  </g>
}

view Viscacha() {
  <g class="figure">
    <path class="gray" d="M-8-2q-15 0-14-13q2-9 8-6q3 3-1 5q-4 6 5 8z"/>
    <path class="gray" d="M3-22q-6-13-1-14q4 2 4 12M7-23q0-13 5-13q2 4-2 14"/>
    <path class="gray" d="M-9 0q-5-14 9-18q2-8 9-6q6 2 7 7q-1 3-6 4q2 7-1 11l3 2z"/>
    <path class="white" d="M8-13q3 6-1 12h-4q0-8 5-12z"/>
    <path class="whiskers" d="M7-19l3 .5M14-16l7-1M14-15l6 3"/>
  </g>
}

view Fox() {
  <g class="figure">
    <path class="legs" d="M-8-10l-2 10M-4-9l1 9M6-9l-1 9M9-10l2 10"/>
    <path class="russet" d="M-9-16q-12-3-17 10q12 3 18-6z"/>
    <path class="eye" d="M-22-12q-3 3-4 6q4 1 7 0z"/>
    <path
      class="russet"
      d="M-10-16q7-4 17-3l1-12l5 5l4-5l1 8l7 4q-3 4-11 5q-1 6-7 6h-14q-5-2-3-8z"
    />
    <path class="white" d="M23-18q-3 3-9 3.5q-1 5-5 6q0-8 5-10z"/>
    <circle class="eye" cx="16" cy="-21.5" r="1.1"/>
  </g>
}

view Herder() {
  <g class="figure">
    <path class="legs" d="M-4-7v7M4-7v7M16-34l-1 34"/>
    <path class="skirt" d="M-7-20l-6 14q13 4 26 0l-6-14z"/>
    <path class="shawl" d="M-4-30l-8 11l12 5l14-7l-10-9z"/>
    <path class="braid" d="M-9-22l9 4l10-5M-11-9q11 3 22 0"/>
    <circle class="skin" cy="-33" r="5"/>
    <path class="hat" d="M-9-36h4q0-8 5-8t5 8h4q-9 3-18 0z"/>
    <circle class="eye" cx="2.5" cy="-32.5" r="0.9"/>
  </g>
}

pub view Hut() {
  <g class="figure">
    <ellipse class="shadow" rx="23" ry="4"/>
    <path class="adobe" d="M-18 0v-20h36v20z"/>
    <path class="thatch" d="M-23-17l11-19h24l11 19q-23 4-46 0z"/>
    <path class="whiskers" d="M-13-19l4-11M-4-19l1-9M5-19l-1-12M14-19l-4-9"/>
    <path class="eye" d="M-9 0l1-12h7l1 12z"/>
  </g>
}
