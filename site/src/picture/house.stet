// The two halves of the scene: the stairwell on the left, and the dog's room on the right.
import ../setting { Floor }
import ./stairs { spot, top_step }

// The children are drawn on the stairs, in front of the banister.
pub view Stairwell(floor: Floor, is_lit: Bool, children: view()) {
  <g class="stairwell" class.lit={is_lit} data-floor={floor.name}>
    <defs>
      <pattern id="wallpaper" width="44" height="56" patternUnits="userSpaceOnUse">
        <path class="sprig" d="M 11 8 l 4 7 l -4 7 l -4 -7 Z M 33 36 l 4 7 l -4 7 l -4 -7 Z"/>
      </pattern>
      <radialGradient id="lamplight">
        <stop offset="0" stop-color="#fff3cf" stop-opacity=".85"/>
        <stop offset="1" stop-color="#fff3cf" stop-opacity="0"/>
      </radialGradient>
    </defs>
    <rect class="hall-wall" width="496" height="560"/>
    <rect fill="url(#wallpaper)" width="496" height="560"/>
    <circle class="glow" fill="url(#lamplight)" cx="300" cy="70" r="250"/>
    <path class="cord" d="M 300 0 V 40"/>
    <circle class="bulb" cx="300" cy="70" r="10"/>
    <path class="shade" d="M 288 36 h 24 l 22 34 h -68 Z"/>
    <Pictures/>
    <Banister/>
    <path class="stair-side" d="{stairs.outline()} V 600 H -40 Z"/>
    <path class="treads" d={stairs.outline()} transform="translate(0 4)"/>
    <path class="panel" d="M 352 428 h 112 v 140 h -112 Z M 330 448 v 120 h -130 v -58 Z"/>
    <rect class="darkness" width="496" height="560"/>
    children()
  </g>
}

view Pictures() {
  <rect class="frame" x="44" y="190" width="62" height="76" rx="2"/>
  <path class="art" d="M 50 260 v -18 l 16 -24 l 14 18 l 8 -9 l 12 15 v 18 Z"/>
  <ellipse class="frame" cx="166" cy="160" rx="28" ry="35"/>
  <path
    class="art"
    d="M 166 160 q 14 10 10 17 q -10 -2 -20 0 q -4 -7 10 -17 Z M 150 156 a 4 5 0 1 0 .1 0 M 160 144 a 4 5 0 1 0 .1 0 M 172 144 a 4 5 0 1 0 .1 0 M 182 156 a 4 5 0 1 0 .1 0"
  />
}

view Banister() {
  for step in 0..=top_step {
    <path class="spindle" d="M {spot(step).plus(12.0, 0.0).xy()} v -104"/>
  }
  <path
    class="rail"
    d="M {spot(-1).plus(12.0, -104.0).xy()} L {spot(top_step).plus(12.0, -104.0).xy()} v 102"
  />
  <circle class="knob" cx={spot(top_step).x + 12.0} cy={spot(top_step).y - 115.0} r="9"/>
}

pub view Room(is_hall_lit: Bool, is_open: Bool) {
  <g class="room" class.lit={is_hall_lit} class.open={is_open}>
    <defs>
      <linearGradient id="spill" x1="0" x2="1" y1="0" y2="0">
        <stop offset="0" stop-color="#ffd98a" stop-opacity=".75"/>
        <stop offset="1" stop-color="#ffd98a" stop-opacity="0"/>
      </linearGradient>
    </defs>
    <rect class="room-wall" x="496" width="464" height="560"/>
    <path class="room-floor" d="M 496 450 L 610 356 H 960 V 560 H 496 Z"/>
    <path
      class="boards"
      d="M 670 356 L 470 560 M 730 356 L 590 560 M 790 356 L 710 560 M 850 356 L 830 560 M 910 356 L 950 560"
    />
    <path class="skirting" d="M 610 342 H 960 v 14 H 610 Z"/>
    <path class="side-wall" d="M 496 0 H 610 V 356 L 496 450 Z"/>
    <NightWindow/>
    <path class="moonlight" d="M 742 372 h 150 l 30 60 h -216 Z"/>
    <ellipse class="rug" cx="768" cy="476" rx="184" ry="54"/>
    <ellipse class="rug-ring" cx="768" cy="476" rx="166" ry="43"/>
    <path class="spill" fill="url(#spill)" d="M 516 434 L 592 371 L 850 420 L 790 560 H 640 Z"/>
    <Door/>
    <path class="bowl" d="M 872 362 h 52 l 8 22 q -34 9 -68 0 Z"/>
    <ellipse class="water" cx="898" cy="362" rx="26" ry="5"/>
    <rect class="wall-edge" x="488" width="14" height="560"/>
  </g>
}

view NightWindow() {
  <rect class="sky" x="722" y="70" width="156" height="180" rx="4"/>
  <path class="moon" d="M 842 94 a 22 22 0 1 0 20 32 a 19 19 0 0 1 -20 -32 Z"/>
  <path
    class="stars"
    d="M 748 98 h .1 M 776 132 h .1 M 742 142 h .1 M 856 182 h .1 M 768 184 h .1"
  />
  <path
    class="rooftops"
    d="M 722 250 v -34 l 24 -18 l 24 18 v 10 h 20 v -22 h 10 v 10 l 22 -14 l 30 24 h 26 v 26 Z"
  />
  <path
    class="window-frame"
    d="M 722 70 h 156 v 180 h -156 Z M 800 70 v 180 M 722 160 h 156 M 710 254 h 180"
  />
  <path class="curtain" d="M 694 54 h 46 q 0 110 -26 150 q 10 40 6 78 h -26 Z"/>
  <path class="curtain" d="M 906 54 h -46 q 0 110 26 150 q -10 40 -6 78 h 26 Z"/>
}

view Door() {
  <path class="doorway" d="M 516 92 L 592 116 V 371 L 516 434 Z"/>
  <g class="door">
    <path class="door-leaf" d="M 516 92 L 592 116 V 366 L 516 428 Z"/>
    <path
      class="door-panel"
      d="M 531 122 L 580 134 V 226 L 531 234 Z M 531 284 L 580 266 V 348 L 531 386 Z"
    />
    <circle class="handle" cx="526" cy="260" r="6"/>
  </g>
  <path class="door-frame" d="M 516 434 V 92 L 592 116 V 371"/>
}
