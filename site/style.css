@import "stet/look";

@palette { color: #ffc848; gray: warm }

:root {
  --radius: 10px;
  --font-heading: "Iowan Old Style", "Palatino Linotype", Palatino, Georgia, serif;
  --felt: #18141b;
  --raised: #262029;
  --seam: #463c4b;
  --marigold: #ffc848;
  --blush: #9d6565;
  --pearl: #fffaf4;
  --mist: #aebccc;
  --coral: #ff9a9d;
}

body {
  background: radial-gradient(ellipse at 60% 40%, #241d28, var(--felt) 70%) fixed;
}

/* The patch takes all the room that the words beside and below it leave. */
main {
  display: grid;
  grid-template:
    "header stage" auto
    "score  stage" auto
    "aside  stage" minmax(0, 1fr)
    "nav    bench" auto / 18rem minmax(0, 1fr);
  gap: 0 1.5rem;
  box-sizing: border-box;
  height: 100dvh;
  min-height: 30rem;
  max-width: 96rem;
  margin: auto;
  background: none;
  padding: 1rem 1.5rem 1.25rem 2rem;
}

main > header { grid-area: header; padding-top: 1rem }
h1 { margin: 0; font-size: 2.6rem; font-weight: 600; line-height: 1.05; color: var(--pearl) }
.pattern { margin: 0.6rem 0 0; color: var(--muted-foreground) }

.score {
  grid-area: score;
  display: flex;
  justify-content: space-between;
  margin: 1.25rem 0;
  padding: 0.9rem 0;
  border-block: 2px dashed var(--seam);
}

.score dt { font-size: 0.8rem; color: var(--muted-foreground) }
.score dd { margin: 0; font: 600 2rem / 1.15 var(--font-heading); font-variant-numeric: lining-nums }
.score .yours { color: var(--marigold) }

.stage { grid-area: stage; position: relative }
.stage canvas { position: absolute; inset: 0; width: 100%; height: 100%; cursor: grab; touch-action: pinch-zoom }
.stage canvas.gripped { cursor: grabbing }

/* This keeps its height whatever is in it, so that the patch above doesn't jump. */
.bench {
  grid-area: bench;
  display: grid;
  grid-template-rows: 2.75rem 3.25rem;
  place-items: center;
}

.message { margin: 0; font-size: 1.05rem; line-height: 1.25; text-align: center; text-wrap: balance }
.message.good { color: var(--marigold) }
.message.trouble { color: var(--coral) }

.needle, .next-steps { display: flex; flex-flow: row nowrap; align-items: stretch; gap: 0.6rem; height: 3.25rem }
:is(.needle, .next-steps) > button { height: auto; margin: 0; align-self: stretch; padding-inline: 1.4rem; font-size: 1.05rem }

.word { display: flex; border: 1px solid var(--seam); border-radius: var(--radius); background: var(--raised) }

.word :is(select, input) {
  height: auto;
  border: 0;
  background-color: transparent;
  box-shadow: none;
  font-size: 1.3rem;
  font-weight: 700;
  letter-spacing: 0.08em;
}

.word select { width: 5.6em; color: var(--marigold); text-align: center }
.word option { background: var(--raised) }

.word input {
  width: 5.6em;
  padding-inline: 0;
  border-radius: 0;
  background-color: var(--blush);
  color: var(--pearl);
  text-align: center;
  text-transform: uppercase;
}

.word input::placeholder { color: #e8cfcb }

nav { grid-area: nav; display: flex; align-self: end; align-items: center; gap: 0.35rem; height: 3.25rem }

aside { grid-area: aside; display: flex; flex-direction: column; gap: 1rem; min-height: 0; overflow-y: auto }
aside h2 { margin: 0 0 0.4rem; font: 400 0.8rem var(--font-sans); color: var(--muted-foreground) }

.sewn { outline: none }
aside ul { margin: 0; padding: 0; list-style: none }
:is(.sewn, .finest) li { display: flex; align-items: center; gap: 0.5rem; margin: 0; min-height: 2.1rem }
.cost { margin-left: auto; color: var(--muted-foreground) }

.spelling { font-weight: 700; letter-spacing: 0.1em; text-transform: uppercase; color: var(--marigold) }
.spelling mark { margin-inline: 1px; padding: 1px 1px 1px 3px; border-radius: 3px; background: var(--blush); color: var(--pearl) }

.legend { display: grid; gap: 0.45rem; margin: 0; padding: 0; list-style: none }
aside .legend { margin-top: auto; font-size: 0.85rem; color: var(--muted-foreground) }
.legend .broken { color: var(--marigold) }
.legend .whole { color: var(--mist) }
.legend .strand { color: #7fb6f0 }
.legend .added { padding: 1px 4px; border-radius: 3px; background: var(--blush); color: var(--pearl) }

.help { width: 32rem; background: var(--raised) }
.help h2 { font: 600 1.7rem var(--font-heading); outline: none }
.help p { color: var(--foreground) }
.help .legend { margin-bottom: 1rem }
.help .example { font-size: 1.5rem; text-align: center }
