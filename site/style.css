@import "stet/look";

@palette { color: #5fd4e8; gray: cool }

:root {
  --radius: 12px;
  --font-size: 16px;
  --font-heading: ui-rounded, system-ui, sans-serif;
  --glass: rgb(170 200 255 / 0.06);
  --glass-edge: 1px solid rgb(170 200 255 / 0.14);
  --quiet: #a3b3d4;
}

body {
  min-height: 100dvh;
  background:
    radial-gradient(60rem 45rem at 35% 48%, #15234a, transparent 75%),
    radial-gradient(40rem 30rem at 100% 0, #22164a80, transparent),
    #080d1c;
}

p { margin: 0 }
canvas { display: block; width: 100%; aspect-ratio: 1 }

.game {
  display: grid;
  grid-template:
    "stage ." 1fr
    "stage header" auto
    "stage advice" auto
    "stage network" minmax(auto, 28rem)
    "stage ." 1fr / minmax(0, max(100dvh - 8rem, 24rem)) 23rem;
  gap: 1rem clamp(1.5rem, 5vw, 5rem);
  justify-content: center;
  min-height: 100dvh;
  padding: 0.25rem 1.5rem;
}

.game > header {
  grid-area: header;
  display: flex;
  flex-wrap: wrap;
  align-items: center;
  gap: 0.25rem;
}

h1 {
  width: 100%;
  font-size: clamp(1.15rem, 5.4vw, 1.45rem);
  background: linear-gradient(100deg, #8ff0dc, #8ccbff 40%, #d9b0ff 75%, #ffc9e6);
  background-clip: text;
  color: transparent;
}

.game > header [aria-pressed]:not(:hover) { background: none }

/* Its second line takes no more room, so the stage stays put when a foam that's found gets its number. */
.place { flex: 1; margin-block: -0.2rem; color: var(--quiet); font-size: 0.9rem; line-height: 1.1 }

/* It's centered in the window, since the panels beside it may be taller than that. */
.stage {
  grid-area: stage;
  align-self: start;
  min-height: calc(100dvh - 0.5rem);
  display: grid;
  align-content: center;
  justify-items: center;
  gap: 0.25rem;
}

#foam {
  max-width: max(100dvh - 9.75rem, 16rem);
  cursor: pointer;
  touch-action: pinch-zoom;
  user-select: none;
  -webkit-tap-highlight-color: transparent;
}

/* A bubble shimmers where the foam will be. */
#foam.blowing {
  background: radial-gradient(closest-side, #8ccbff10 70%, #8ccbff70 97%, transparent) center / 28% 28% no-repeat;
  cursor: progress;
}

@media (prefers-reduced-motion: no-preference) {
  #foam.blowing { animation: shimmer 0.9s ease-in-out infinite alternate }
  @keyframes shimmer { to { opacity: 0.35 } }
}

/* It has room for its longest message, so that the buttons below never move under a finger. */
#status { width: 100%; height: 3.75rem; align-content: center; line-height: 1.25; text-align: center; text-wrap: balance }
#status .trouble { color: #ffa3a3 }
#status .golden, .hint svg { color: #ffe08a }
#status .link-to-copy { display: flex; align-items: center; gap: 0.5rem; max-width: 32rem; margin-inline: auto; font: inherit; white-space: nowrap }
#status input { flex: 1; min-width: 0; min-height: 0; height: 2rem; font: inherit }

.toolbar { display: flex; align-items: center; gap: 0.4rem }
.toolbar button { min-height: 2.5rem; min-width: 2.5rem }
.toolbar .hint { width: 5.5rem; padding-inline: 0; white-space: nowrap; background: var(--glass); border: var(--glass-edge) }
.toolbar .segmented { background: var(--glass); border: var(--glass-edge) }
.toolbar [aria-pressed="true"] { background: #d6e8ff; color: #0a1022 }

.panel { padding: 0.9rem 1.1rem; border: var(--glass-edge); border-radius: 1.25rem; background: var(--glass) }
.panel h2 { font-size: 1rem }

.advice { grid-area: advice; display: grid; align-content: center; gap: 0.4rem; min-height: 10rem }
.advice p { color: #c3cfe8; font-size: 0.925rem; line-height: 1.45 }
.advice button { margin-top: 0.35rem; min-height: 2.5rem }
.advice.won { background: linear-gradient(120deg, #2fd6c330, #6d8bff30, #f08be030) }
.advice.won h2 { font-size: 1.25rem }

.network { grid-area: network; display: grid; grid-template-rows: auto 1fr; align-items: center }

/* It has room for its longest count, since a taller panel would move the buttons above it. */
.network header { height: 2.5rem; line-height: 1.25 }
.network p { color: var(--quiet); font-size: 0.85rem; font-variant-numeric: tabular-nums }
#network { max-width: max(100dvh - 28rem, 15rem); margin: 0.5rem auto 0 }

dialog { background: #0f1730; border: var(--glass-edge); border-radius: 1.25rem }
dialog header { display: flex; align-items: center; gap: 1rem }
dialog header p { color: var(--quiet) }
dialog header button { margin-left: auto }
dialog h3 { margin: 0.5rem 0 0; color: var(--quiet); font-size: 0.85rem }

.help { width: min(40rem, 100vw - 1.5rem); max-width: none; font-size: 0.925rem }
.help ul { margin: 0.25rem 0 1rem; padding-left: 1.1rem; color: #c3cfe8 }
.help b { color: white }

.gallery { width: min(47rem, 100vw - 1.5rem); max-width: none }
.shelf { display: grid; grid-template-columns: repeat(8, minmax(0, 1fr)); gap: 0.25rem; margin: 0.25rem 0 0 }
.shelf button { display: block; padding: 0.4rem 0.55rem 0.1rem; border-radius: 0.9rem; font-size: 0.8rem }
.shelf span { display: flex; justify-content: center; align-items: center; gap: 0.2rem }
.fresh header { align-items: baseline; font-size: 0.85rem }
.fresh label { width: fit-content; padding-block: 0.6rem 0.4rem }
.fresh .shelf { align-items: start }
.fresh .shelf span { line-height: 1.2; text-align: center }
.fresh .shelf svg { flex: none }
.sizes { display: grid; grid-template-columns: repeat(4, minmax(0, 1fr)); gap: 0.4rem; margin-top: 0.4rem }
.sizes button { min-height: 2.5rem; background: var(--glass); border: var(--glass-edge) }
.shelf button:hover, .shelf [aria-current="true"] { background: rgb(170 200 255 / 0.12) }

/* A narrow or a short window has smaller words, and less room between things. */
@media (width <= 52rem), (height < 24rem) {
  .game { grid-template-columns: minmax(0, 5fr) minmax(0, 4fr); gap: 0.75rem; padding-inline: 0.75rem }
  .stage { gap: 0 }
  #foam { max-width: max(100dvh - 7rem, 250px) }
  #status { height: 3.375rem; font-size: 0.875rem }
  .advice { min-height: 8.5rem; padding-block: 0.5rem }
  .advice p { font-size: 0.875rem }
  .network header { height: 3.375rem }
  .toolbar { gap: 0.1rem }
}

@media (width <= 52rem) {
  .shelf { grid-template-columns: repeat(4, minmax(0, 1fr)) }
  .sizes { grid-template-columns: repeat(2, minmax(0, 1fr)) }
}

/* One column. The advice goes under the buttons, so that its words can't push them about. */
@media (width < 40rem), (width <= 52rem) and (height >= 40rem) {
  .game { grid-template: "header" "stage" "advice" "network" 1fr / minmax(0, 36rem); padding: 0.75rem }
  .stage { min-height: 0 }

  /* The foam leaves room on the first screen for Next foam, or for the whole of a lesson. */
  #foam { max-width: max(100dvh - 17rem, 250px) }
  .lesson #foam { max-width: max(100dvh - 23rem, 250px) }
  .advice.won { align-content: start }
  .advice button { order: -1 }
}

/* The buttons lose their icons wherever their column is narrow. */
@media (width <= 26rem), (40rem <= width < 48rem) and (height < 40rem) {
  .toolbar button { min-width: 2.25rem }
  .toolbar .hint { width: 3.5rem }
  .segmented svg, .hint svg { display: none }
}

/* A contrast theme takes the page's backgrounds away, but leaves the pictures' ink as it is. */
@media (forced-colors: active) {
  canvas { forced-color-adjust: none; background: #101a38; border-radius: 6% }
  #foam.blowing { background-image: radial-gradient(closest-side, transparent 88%, CanvasText 92% 97%, transparent) }
  .hint svg { color: inherit }

  /* The look lets a chosen button keep its own colors, so this has to outrank those above. */
  button:is([aria-pressed="true"], [aria-current="true"]) {
    background: Highlight !important;
    color: HighlightText !important;
    outline-color: CanvasText;
  }
}
