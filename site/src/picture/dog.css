.fur { fill: #cf9352 }
.dark-fur { fill: #a96d38 }
.gray-fur { fill: #eadfce }
.outlined { stroke: #a96d38; stroke-width: 2 }
.shadow { fill: #0a0812; opacity: .4 }
.nose { fill: #2b1b17 }
.glint { fill: white }
.tag { fill: #f7cf6b }
.crease, .lid, .brow, .collar, .tail, .thuds { fill: none; stroke-linecap: round }
.crease { stroke: #8d5a2e; stroke-width: 2.5 }
.collar { stroke: #3f8f8a; stroke-width: 11 }
.lid { stroke: #2b1b17; stroke-width: 3; opacity: 0 }
.brow { stroke: #eadfce; stroke-width: 4.5; transform-origin: -43px -97px }
.jaw { fill: #d5c7b2; transform-origin: -38px -50px }
.tongue { fill: #e8798a; opacity: 0 }
.ear { fill: #7f4b26; transform-origin: -12px -104px }
.tail { stroke: #a96d38; stroke-width: 17; transform-origin: 182px -36px }
.head { transform-origin: 8px -52px }
.body { animation: breathe 3.6s ease-in-out infinite }
.head, .ear, .brow, .tail { transition: transform .45s ease }
.thuds { stroke: #ffe2a8; stroke-width: 3; opacity: 0 }

text { font: italic 700 44px var(--font-heading); fill: #ffe2a8; opacity: 0 }
.snore { font-size: 24px; fill: #b9c0ee }

[data-mood="dozing"] {
  .head { transform: translate(0, 17px) rotate(-3deg) }
  .eye { opacity: 0 }
  .lid { opacity: 1 }
  .snore { animation: snore 3.6s ease-in-out infinite }
}

[data-mood="listening"] {
  .head { transform: translate(0, -12px) rotate(9deg) }
  .ear { transform: rotate(-32deg) }
  .brow { transform: translate(0, -3px) }
}

/* These keep time with the sounds in sound/dog_sounds.stet. */
[data-mood="thump"] {
  .head { transform: translate(0, -12px) rotate(14deg) }
  .jaw { transform: rotate(-13deg) }
  .tongue { opacity: 1 }
  .tail { animation: thump .32s ease-in 5 }
  .thuds { animation: flash .32s .3s 5 }
}

[data-mood="puzzled"] {
  .head { transform: translate(0, -8px) rotate(24deg) }
  .ear { transform: rotate(-14deg) }
  .brow { transform: rotate(16deg) }
  .query { opacity: 1 }
}

[data-mood="proud"], [data-mood="sheepish"] {
  .jaw { animation: bark .4s 2 }
  .woof { animation: flash .4s 2 }
}

[data-mood="proud"] {
  .head { transform: translate(4px, -14px) rotate(18deg) }
  .brow { transform: rotate(-18deg) }
  .tail { transform: rotate(-48deg) }
  .woof { opacity: 1 }
}

[data-mood="sheepish"] {
  .head { transform: translate(4px, 17px) rotate(-6deg); transition-delay: .8s }
  .brow { transform: rotate(22deg) }
}

[data-mood="startled"] {
  .head { transform: translate(16px, -14px) rotate(8deg); transition-duration: .15s }
  .ear { transform: rotate(-62deg); transition-duration: .15s }
  .brow { transform: translate(0, -5px) rotate(14deg) }
  .alarm { opacity: 1 }
}

@keyframes breathe { 50% { transform: scale(1, 1.035) } }
@keyframes snore { 40% { opacity: .9 } to { transform: translate(14px, -22px) } }
@keyframes thump { 55% { transform: rotate(-52deg) } }
@keyframes bark { 25% { transform: rotate(-26deg) } }
@keyframes flash { 0%, 45% { opacity: 1 } to { opacity: 0 } }

@media (prefers-reduced-motion: reduce) {
  .dog * { animation: none !important; transition: none !important }
}
