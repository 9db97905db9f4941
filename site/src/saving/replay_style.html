<style>
body { max-width: min(62rem, 135vh); margin: auto; padding: .8rem; background: #f3efe6; color: #23262e; font: 1rem/1.4 system-ui, sans-serif; overflow-wrap: anywhere }
h1, h2 { margin: .3em 0 .5em; font: italic 1.6rem Georgia, serif }
h2 { margin-top: 1.5em }
svg { display: block; border-radius: .5rem; box-shadow: 0 0 0 1px #0002; fill: none; stroke-linecap: round; stroke-linejoin: round;
  background: linear-gradient(90deg, #dbe6f3 1px, #0000 0) 0 0 / 3.125% 100%, linear-gradient(#dbe6f3 1px, #0000 0) 0 0 / 100% 5.556%, #fffefb }
path[stroke-width="34"] { mix-blend-mode: multiply }
p { margin: .6rem 0 0; padding: .6rem .9rem; border-radius: .5rem; background: #ffd84d; color: #3a2c00; font-weight: 600 }
p:empty, #play span { display: none }
div { display: flex; align-items: center; gap: .7rem; margin-top: .6rem; white-space: nowrap }
input { flex: 1; min-width: 0; accent-color: #1f4fc4 }
button { padding: .6rem .8rem; border: 0; border-radius: .5rem; background: #0001; color: inherit; font: inherit; cursor: pointer }
#play { min-width: 6rem; background: #1f4fc4; color: #fff }
#play.paused :first-child, #play.playing :nth-child(2), #play.asking :last-child { display: inline }
figure { margin: 0 0 1.6rem; break-inside: avoid }
figcaption { margin-top: .3rem; color: #5c5a52 }
@media (max-width: 34rem) { div { flex-wrap: wrap } input { order: -1; flex-basis: 100% } #speed { margin-left: auto } }
@media print { body { max-width: none; background: none } main, h2 { display: none } }
</style>
