[data-family="okafor"] { --skin: #96603c; --hair: #241812 }
[data-family="lindqvist"] { --skin: #fad3b8; --hair: #b8722e }
[data-family="moreno"] { --skin: #cf9468; --hair: #40261a }
[data-family="tanaka"] { --skin: #f3cfa6; --hair: #1f1b22 }

[data-role="gran"] { --top: #8b63ad; --legs: #6a5a70; --hair: #f3f0f2 }
[data-role="mother"] { --top: #cf4f4a; --legs: #3b3148 }
[data-role="father"] { --top: #3c8577; --legs: #3d4560 }
[data-role="child"] { --top: #3f7fd0; --legs: #35508a }
[data-role="stranger"] { --top: #565a6b; --legs: #33343f; --skin: #b9a79c }

.skin { fill: var(--skin) }
.hair { fill: var(--hair) }
.top { fill: var(--top) }
.hat { fill: #33343f }
.ink { fill: #1c1210 }
.leg, .sleeve, .line, .loaf, .leek { fill: none; stroke-linecap: round; stroke-linejoin: round }
.leg { stroke: var(--legs); stroke-width: 17 }
.far .leg { stroke: color-mix(in srgb, var(--legs), black 28%) }
.sleeve { stroke: color-mix(in srgb, var(--top), black 18%); stroke-width: 14 }
.line { stroke: #4a2519; stroke-width: 1.8 }
[data-family="okafor"][data-role="father"] .line { stroke: #d9a98a }

.bag { fill: #f7efdc; stroke: #b89a68; stroke-width: 1.5 }
.loaf { stroke: #b9752f; stroke-width: 10 }
.leek { stroke: #4f9a48; stroke-width: 8 }
.bottle { fill: #2c7a52 }

.upper { fill: var(--upper); stroke: #1c1210aa; stroke-width: 1; stroke-linejoin: round }
.trim { fill: var(--trim) }
[data-shoes="slippers"] { --upper: #ee9fc0; --trim: white }
[data-shoes="heels"] { --upper: #e0343f; --trim: #1c1210 }
[data-shoes="boots"] { --upper: #96592c; --trim: #45301f }
[data-shoes="sneakers"] { --upper: #38b6d8; --trim: white }
[data-shoes="clogs"] { --upper: #f5cb3d; --trim: #c9402f }
[data-shoes="wellies"] { --upper: #4a9a4c; --trim: #2f6b35 }

.portrait {
  flex: none;
  width: var(--portrait-size, 52px);
  height: var(--portrait-size, 52px);
  border-radius: 50%;
  background: color-mix(in srgb, var(--top), #ffe9c4 68%);
}

.shoe-icon { flex: none; width: 30px; height: 29px }
