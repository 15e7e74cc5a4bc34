.cord, .spindle, .rail, .treads, .panel, .boards, .rug-ring, .window-frame, .door-panel, .door-frame {
  fill: none;
  stroke-linejoin: round;
}

.hall-wall { fill: #e3b877 }
.sprig { fill: #d6a663 }
.cord { stroke: #5b3a26; stroke-width: 2 }
.shade { fill: #3f7f77 }
.bulb { fill: #fffbe8 }
.frame { fill: #f5e6c4; stroke: #80502f; stroke-width: 5 }
.art { fill: #8aa383 }
.spindle { stroke: #f4e3bf; stroke-width: 5 }
.rail { stroke: #96643b; stroke-width: 9 }
.knob { fill: #96643b }
.stair-side { fill: #5a3927 }
.panel { stroke: #482c1e; stroke-width: 4 }
.treads { stroke: #b57a43; stroke-width: 9; transition: stroke .3s }
[data-floor="carpet"] .treads { stroke: #b2404f; stroke-width: 11 }
[data-floor="stone"] .treads { stroke: #aab0b8 }

.darkness { fill: #070b30; opacity: .87; transition: opacity .35s }
.glow { opacity: 0; transition: opacity .35s }
.lit .darkness { opacity: 0 }
.lit .glow { opacity: 1 }

.room-wall { fill: #302f58 }
.side-wall { fill: #272649 }
.skirting { fill: #413f6d }
.room-floor { fill: #352b42 }
.boards { stroke: #2b2237; stroke-width: 2; clip-path: inset(0 0 0 26px) }
.wall-edge { fill: #14121f }
.sky { fill: #171c45 }
.moon { fill: #f6efcf }
.stars { stroke: #dfe3ff; stroke-width: 3; stroke-linecap: round }
.rooftops { fill: #0e1130 }
.window-frame { stroke: #5d5b8f; stroke-width: 6 }
.curtain { fill: #5b3f6b }
.moonlight { fill: #aab4ff; opacity: .08 }
.rug { fill: #753a4d }
.rug-ring { stroke: #b06a63; stroke-width: 4; stroke-dasharray: 12 8 }
.bowl { fill: #3f8f8a }
.water { fill: #8fc3d6 }

.doorway { fill: #14121f; transition: fill .35s }
.lit .doorway { fill: #ffdf9a }
.door { transform-origin: 592px 240px; transition: transform .6s ease }
.open .door { transform: scale(.25, .78) }
.door-leaf { fill: #4d4a7e }
.door-panel { stroke: #3c3968; stroke-width: 3 }
.door-frame { stroke: #615e96; stroke-width: 6 }
.handle { fill: #e0b356 }
.spill { opacity: 0; transition: opacity .5s }
.lit .spill { opacity: .18 }
.lit.open .spill { opacity: .7 }
