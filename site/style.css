@import "stet/look";

@palette { color: #ffc848; gray: neutral }

:root {
  --radius: 10px;
  --font-heading: "Iowan Old Style", "Palatino Linotype", Palatino, Georgia, serif;
  --felt: #18141b;
  --raised: #262029;
  --seam: #463c4b;
  --marigold: #ffc848;
  --blush: #9d6565;
  --pearl: #fffaf4;
  --mist: #aebccc;
  --coral: #ff9a9d;
}

html { background: var(--felt) }
body { background: radial-gradient(closest-side at 55% 45%, #261f2a, var(--felt)) }

/* The patch takes all the room that the words beside and below it leave. */
main {
  display: grid;
  grid-template:
    "header stage" auto
    "score  stage" auto
    "aside  stage" minmax(0, 1fr)
    "nav    bench" auto / 18rem minmax(0, 1fr);
  gap: 0 1.5rem;
  box-sizing: border-box;
  height: 100dvh;
  min-height: 30rem;
  max-width: 96rem;
  margin: auto;
  background: none;
  outline: none;
  padding: 1rem 1.5rem 1.25rem 2rem;
}

main > header { grid-area: header; padding-top: 1rem }
h1 { margin: 0; font-size: 2.6rem; font-weight: 600; line-height: 1.05; color: var(--pearl) }
.pattern { margin: 0.6rem 0 0; color: var(--muted-foreground) }

.figures { grid-area: score; margin: 1.25rem 0; padding: 0.9rem 0; border-block: 2px dashed var(--seam) }
.score { display: flex; justify-content: space-between; margin: 0 }
.figures dt { font-size: 0.8rem; color: var(--muted-foreground) }
.score dd { margin: 0; font: 600 2rem / 1.15 var(--font-heading); font-variant-numeric: lining-nums }
.score .yours { color: var(--marigold) }

.best { display: flex; flex-wrap: wrap; align-items: center; justify-content: space-between; gap: 0 0.4rem; min-height: 2rem; margin-top: 0.4rem }
.best dl { display: flex; align-items: baseline; gap: 0.4rem; margin: 0 }
.best dd { margin: 0; font: 600 1.3rem / 1.15 var(--font-heading); font-variant-numeric: lining-nums }
.best button { height: 2rem; min-height: 0; padding-inline: 0.6rem }
.best small { font: 400 0.8rem var(--font-sans); color: var(--muted-foreground) }

.stage { grid-area: stage; position: relative; anchor-name: --stage }
.stage canvas { position: absolute; inset: 0; width: 100%; height: 100%; cursor: grab; touch-action: pinch-zoom }
.stage canvas.gripped { cursor: grabbing }

/* This keeps its height whatever is in it, so that the patch above doesn't jump. */
.bench {
  grid-area: bench;
  display: grid;
  grid-template: 2.75rem 3.25rem / minmax(0, 1fr);
  place-items: center;
}

.message { margin: 0; font-size: 1.05rem; line-height: 1.25; text-align: center; text-wrap: balance }
.message.good { color: var(--marigold) }
.message.trouble { color: var(--coral) }

.needle, .next-steps { display: flex; flex-flow: row nowrap; align-items: stretch; gap: 0.6rem; height: 3.25rem }
:is(.needle, .next-steps) > button { align-items: center; height: auto; margin: 0; align-self: stretch; padding-inline: 1.4rem; font-size: 1.05rem }

.word { display: flex; border: 1px solid var(--seam); border-radius: var(--radius); background: var(--raised) }

.word :is(select, input) {
  height: auto;
  border: 0;
  background-color: transparent;
  box-shadow: none;
  font-size: 1.3rem;
  font-weight: 700;
  letter-spacing: 0.08em;
}

/* Any half fits this width in most fonts, so the form holds still. In a wider font, the list grows. */
.word select { width: 5.6em; min-width: max-content; padding-inline: 0.4em 1.4em; color: var(--marigold); text-align: center }
.word option { background: var(--raised) }

.word input {
  width: 5.6em;
  padding-inline: 0;
  border-radius: 0;
  background-color: var(--blush);
  color: var(--pearl);
  text-align: center;
  text-transform: uppercase;
}

.word input::placeholder { color: #e8cfcb }

/* With a touch screen's larger buttons, this reaches past its column into the bench's. */
nav { grid-area: nav; z-index: 1; display: flex; align-self: end; align-items: center; gap: 0.35rem; height: 3.25rem }

aside { grid-area: aside; display: flex; flex-direction: column; gap: 1rem; min-height: 0; overflow-y: auto }
aside h2 { margin: 0 0 0.4rem; font: 400 0.8rem var(--font-sans); color: var(--muted-foreground) }

.sewn { outline: none }
aside ul { margin: 0; padding: 0; list-style: none }
:is(.sewn, .finest) li { display: flex; align-items: center; gap: 0.5rem; margin: 0; min-height: 2.1rem }
.cost { margin-left: auto; color: var(--muted-foreground) }

.spelling { font-weight: 700; letter-spacing: 0.1em; text-transform: uppercase; color: var(--marigold) }
.spelling mark { margin-inline: 1px; padding: 1px 1px 1px 3px; border-radius: 3px; background: var(--blush); color: var(--pearl) }

/* On a wide screen, toasts go at the top, where they don't cover the needle. */
.toasts { --toasts-inset: 1rem 1rem auto auto }

.legend { display: grid; gap: 0.45rem; margin: 0; padding: 0; list-style: none }
aside .legend { margin-top: auto; font-size: 0.85rem; color: var(--muted-foreground) }
.legend .broken { color: var(--marigold) }
.legend .whole { color: var(--mist) }
.legend .stranded { color: var(--coral) }
.legend .strand { color: #7fb6f0 }
.legend .added { padding: 1px 4px; border-radius: 3px; background: var(--blush); color: var(--pearl) }

.help { width: 32rem; background: var(--raised) }
.help h2 { font: 600 1.7rem var(--font-heading); outline: none }
.help p { color: var(--foreground) }
.help .legend { margin-bottom: 1rem }
.help .example { font-size: 1.5rem; text-align: center }

/* My cuts is knitted from the patch's yarns. */
.knitted { background: url(/stitch.svg) var(--yarn); color: var(--pearl); text-shadow: 0 1px 2px #000 }
.mark-untouched { --yarn: #3e3a54 }
:is(.mark-begun, .mark-unchecked) { --yarn: #2e427a }
.mark-closed { --yarn: #18626c }
.mark-finest { --yarn: #962c36 }
.mark-finest svg { fill: var(--marigold); color: var(--marigold) }

.my-cuts { display: flex; flex-direction: column; width: 50rem; max-width: calc(100vw - 0.5rem); max-height: calc(100dvh - 1rem); padding: 0; overflow: hidden; background: var(--felt) }
.my-cuts > header { --yarn: #683066; display: flex; align-items: center; gap: 1.5rem; margin: 0; padding: 0.7rem 0.75rem 0.7rem 1.25rem; border-bottom: 2px dashed var(--marigold) }
.my-cuts h2 { margin: 0 auto 0 0; font: 600 1.7rem var(--font-heading); white-space: nowrap }
.my-cuts h3 { margin: 0; font: 600 1.15rem / 2.25rem var(--font-heading) }
.my-cuts > header button { color: inherit }

.streaks { display: flex; gap: inherit; margin: 0; text-align: center }
.streaks dt { font-size: 0.8rem; color: inherit }
.streaks dd { margin: 0; font: 600 1.7rem / 1.1 var(--font-heading); font-variant-numeric: lining-nums; color: var(--marigold) }

.swatches { display: grid; grid-template-columns: 3fr 2fr; gap: 1rem 1.25rem; margin: 0; padding: 0.75rem 1.25rem 1.25rem; overflow-y: auto; anchor-name: --swatches }

/* Toasts lie on the foot of the calendar, clear of the streak, Close and the list. */
@supports (anchor-name: --swatches) {
  .my-cuts .toasts { position-anchor: --swatches; --toasts-inset: auto auto calc(anchor(bottom) + 0.5rem) calc(anchor(left) + 0.5rem) }
}

.months { display: flex; align-items: center; text-align: center }
.months h3 { flex: 1; white-space: nowrap }
.months button { min-width: 0; width: 2.25rem }
.months [aria-disabled=true] { opacity: 0.35 }

/* Every month has room for six weeks, so that its buttons hold still. */
.days { display: grid; grid-template: auto repeat(6, minmax(3.75rem, auto)) / repeat(7, minmax(0, 1fr)); gap: 3px; margin-top: 0.25rem }
.days abbr { font-size: 0.75rem; text-align: center; color: var(--muted-foreground) }
.days button { display: flex; flex-direction: column; align-items: center; justify-content: start; gap: 1px; width: auto; min-width: 0; height: auto; padding: 3px 0; border-radius: 5px; line-height: 1.1 }
.days button:disabled { opacity: 0.5 }
.days button:focus-visible { z-index: 1 }
.days [aria-current=date] { box-shadow: inset 0 0 0 2px var(--marigold) }
.days b { font-size: min(0.95rem, 3.6vw) }
.days small { font-size: min(0.7rem, 2.8vw); text-align: center; color: inherit }
.date { display: flex; align-items: center; justify-content: space-between; align-self: stretch; height: 1rem; padding-inline: 4px; font-size: 0.8rem }
:is(.date, .key) svg { flex: none; width: 0.9rem; height: 0.9rem }

.key { display: flex; flex-wrap: wrap; gap: 0.3rem 0.75rem; margin: 0.7rem 0 0; padding: 0; list-style: none; font-size: 0.8rem; color: var(--muted-foreground) }
.key li { display: flex; align-items: center; gap: 0.3rem; margin: 0 }
.key span { display: grid; place-items: center; width: 1.3rem; height: 1.3rem; border-radius: 4px }
.key b { color: var(--pearl) }

.numbered { display: flex; flex-direction: column; min-width: 0; min-height: 20rem }
.numbered ul { flex: 1 1 0; margin: 0 -4px; padding: 4px; overflow-y: auto; list-style: none }
.numbered li { display: flex; gap: 4px; margin: 0; padding-bottom: 4px }
.numbered .knitted { display: grid; grid-template-columns: auto 1fr; align-items: center; gap: 0 0.6rem; flex: 1; min-width: 0; min-height: 52px; padding: 0.3rem 0.6rem; border-radius: 6px; text-align: left }
.numbered .icon { flex: none; width: 2.75rem; height: auto; border-radius: 6px }
.numbered svg { grid-row: span 2; width: 1.3rem; height: 1.3rem }
.numbered small { font-size: 0.8rem; color: inherit }
.swatches .knitted:enabled:hover { filter: brightness(1.2) }

.keypad { display: grid; gap: 5px; width: 100%; max-width: 34rem; margin: 0.6rem 0 0; padding: 0; border: 0 }
.keypad div { display: flex; justify-content: center; gap: 4px }

.keypad button {
  flex: 0 0 calc(10% - 3.6px);
  min-width: 0;
  min-height: 0;
  height: clamp(1.9rem, 5.5dvh, 2.8rem);
  padding: 0;
  border-radius: 6px;
  font-size: 1.05rem;
  font-weight: 600;
  text-transform: uppercase;
  touch-action: manipulation;
}

.keypad .erase { flex-basis: 15% }

/* On a narrow screen the patch and the needle fill the first screenful, or more if they need it, and the words follow. */
@media (width < 56rem) or (height < 30rem) {
  main {
    grid-template:
      "header nav" auto
      "score  score" auto
      "stage  stage" minmax(13rem, 1fr)
      "bench  bench" auto / minmax(0, 1fr) auto;
    gap: 0 0.5rem;
    position: relative;
    height: auto;
    min-height: 100dvh;
    padding: 0.4rem 0.5rem 0.6rem;
  }

  main > header { align-self: center; padding: 0 0 0 0.25rem }
  h1 { font-size: min(1.35rem, 5vw) }
  main .wide-only { display: none }
  .pattern { margin: 0; font-size: 0.8rem }
  nav { gap: 0; height: auto; align-self: center; justify-self: end }
  nav > button { justify-content: center; width: min(2.75rem, 11vw); min-width: 0; padding-inline: 0 }

  .figures { margin: 0.3rem 0.25rem; padding: 0.2rem 0; border-block-width: 1px }
  .best { margin-top: 0 }
  .score div { display: flex; align-items: baseline; gap: 0.4rem }
  .score dd { font-size: 1.3rem }

  .message { font-size: 0.9rem }
  .needle, .next-steps { gap: 0.35rem; max-width: 100%; height: 2.9rem }
  :is(.needle, .next-steps) > button { flex: none; padding-inline: 0.85rem; font-size: 1rem }
  .word { min-width: 0 }
  .word :is(select, input) { font-size: 1rem; letter-spacing: 0.03em }
  .word select { width: 4.6em; padding-inline: 0; background-image: none }
  .word input { width: 4.6em; min-width: 0 }

  aside { position: absolute; grid-area: auto; inset: 100% 0 auto; padding: 1rem 1rem 2rem }

  /* Toasts lie on the foot of the patch, and scroll with it. With no anchors, they're under the toolbar. */
  .toasts { --toasts-inset: 5.5rem auto auto 0.5rem }
  @supports (anchor-name: --stage) {
    .toasts { position-anchor: --stage; --toasts-inset: auto anchor(right) anchor(bottom) anchor(left); max-width: anchor-size(width); margin-inline: auto }
  }
}

@media (width < 44rem) {
  .my-cuts > header { gap: 0.9rem; padding: 0.5rem 0.25rem 0.5rem 0.75rem }
  .swatches { display: block; padding: 0.5rem }
  .numbered { min-height: 0; margin-top: 0.75rem }
  .numbered ul { flex: none; overflow-y: visible }

  /* The list is under the calendar here, so toasts go at the top. */
  @supports (anchor-name: --swatches) {
    .my-cuts .toasts { --toasts-inset: anchor(top) anchor(right) auto anchor(left); max-width: calc(anchor-size(width) - 1rem) }
  }
}

/* A phone on its side has the patch on the left, and everything else on the right. */
@media (height < 30rem) and (orientation: landscape) {
  main {
    grid-template:
      "stage header nav" auto
      "stage score  score" auto
      "stage bench  bench" 1fr / minmax(0, 1fr) 12.5rem 11rem;
  }

  .bench { align-content: end }
}

/* On the smallest, the patch is too narrow for a toast's words and buttons side by side. */
@media (height < 30rem) and (orientation: landscape) and (width < 41rem) {
  .toast:not(.my-cuts *) { flex-wrap: wrap }
  .toast > :not(button) { flex-basis: 100% }
}
