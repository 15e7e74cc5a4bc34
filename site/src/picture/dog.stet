// The old dog. She's drawn lying down and facing left, and dog.css poses her for each mood.
import ../block { Reaction }

pub type Mood = dozing | listening | reacting(Reaction)

pub view Dog(mood: Mood) {
  live pose = match mood {
    :dozing => "dozing"
    :listening => "listening"
    :reacting(reaction) => reaction.name
  }

  <g class="dog" data-mood={@pose} transform="translate(716 478) scale(.92)">
    <ellipse class="shadow" cx="55" cy="0" rx="175" ry="13"/>
    <path class="tail" d="M 178 -36 C 205 -36 212 -10 248 -11"/>
    <rect class="dark-fur" x="-112" y="-29" width="140" height="21" rx="10.5"/>
    <g class="body">
      <path
        class="fur"
        d="M -10 0 C -34 -34 -8 -82 40 -84 C 90 -86 128 -96 164 -78 C 202 -58 206 -10 184 0 Z"
      />
      <path
        class="dark-fur"
        d="M 44 -84 C 90 -86 128 -96 164 -78 C 140 -66 128 -52 100 -54 C 70 -56 52 -64 44 -84 Z"
      />
      <path class="crease" d="M 166 -56 C 130 -70 100 -44 116 -14"/>
    </g>
    <rect class="fur outlined" x="84" y="-17" width="92" height="19" rx="9.5"/>
    <rect class="fur" x="-96" y="-19" width="140" height="22" rx="11"/>
    <path class="gray-fur" d="M -70 -19 h -15 a 11 11 0 0 0 0 22 h 15 q 6 -11 0 -22 Z"/>
    <path class="crease" d="M -88 -6 v 8 M -79 -6 v 8 M 93 -6 v 7 M 101 -6 v 7"/>
    <Head/>
    <text class="woof" x="-100" y="-168">"WOOF!"</text>
    <text class="query" x="-40" y="-140">"?"</text>
    <text class="alarm" x="-30" y="-150">"!"</text>
    <text class="snore" x="-20" y="-110">"z z z"</text>
    <path class="thuds" d="M 226 6 l -7 9 M 242 8 v 11 M 256 5 l 7 9"/>
  </g>
}

view Head() {
  <g class="head">
    <path class="collar" d="M 18 -88 C 30 -68 22 -46 2 -36"/>
    <circle class="tag" cx="2" cy="-29" r="6"/>
    <path class="tongue" d="M -56 -50 L -92 -46 C -108 -40 -100 -20 -88 -26 Z"/>
    <path class="jaw" d="M -40 -58 L -96 -52 C -96 -40 -70 -36 -36 -38 Z"/>
    <ellipse class="fur" cx="-24" cy="-74" rx="43" ry="38"/>
    <path
      class="gray-fur"
      d="M -56 -90 C -70 -80 -90 -82 -104 -76 C -116 -68 -110 -48 -92 -46 C -72 -44 -54 -42 -46 -52 C -40 -62 -48 -76 -56 -90 Z"
    />
    <path class="nose" d="M -114 -72 q 2 -9 14 -7 q 7 3 2 11 q -10 9 -16 -4 Z"/>
    <path class="crease" d="M -100 -51 C -84 -46 -62 -46 -52 -56"/>
    <g class="eye">
      <circle class="nose" cx="-43" cy="-82" r="6"/>
      <circle class="glint" cx="-45" cy="-84" r="1.8"/>
    </g>
    <path class="lid" d="M -51 -82 q 8 7 16 0"/>
    <path class="brow" d="M -52 -97 q 8 -5 17 0"/>
    <path
      class="ear"
      d="M -22 -106 C 0 -118 22 -96 22 -62 C 22 -38 0 -30 -10 -46 C -18 -60 -28 -90 -22 -106 Z"
    />
  </g>
}
