<!doctype html>
<iframe style="border: 0"></iframe>
<script type="module">
// takes-taps.py fills this in.
const font = FONT;

const widths = [320, 360, 375, 568, 740, 900, 1366];
const heights = [280, 300, 375, 454, 480, 667, 932];

const frame = document.querySelector("iframe");
const all = selector => [...frame.contentDocument.querySelectorAll(selector)];
const painted = () => new Promise(done => requestAnimationFrame(() => setTimeout(done)));

const nine = [[0, 0, "ita"], [1, 1, "i"], [2, 2, "fic"], [4, 3, "ns"]]
  .map(([left, right, letters]) => ({ left, right, letters }));

// Each has the words on nick-12, a button to press, what then shows, and where its controls are.
const screens = {
  "a new cut": { joins: [], shows: ".keypad", within: "main" },
  "a closed cut": { joins: nine, shows: ".finest", within: "main" },
  "a best": { joins: nine, press: ".sewn button", shows: ".keypad", within: "main" },
  "Undo on offer": { joins: nine, press: "[aria-label='Start over']", shows: ".toast", within: "main" },
  "the menu": { joins: nine, press: "[aria-label='New cut']", shows: "[role=menuitem]", within: "[role=menu]" },
  "My cuts": { joins: nine, press: "[aria-label='My cuts']", shows: ".numbered button", within: "dialog" },
  "the help": { joins: nine, press: "[aria-label='How to play']", shows: "dialog", within: "dialog" },
};

async function bringUp({ joins, press, shows }) {
  localStorage.clear();
  localStorage.basket = JSON.stringify({ pieces: [{ code: "nick-12", joins }] });
  await new Promise(done => Object.assign(frame, { onload: done, src: "/?cut=nick-12" }));
  while (!all(".bench button").length) await painted();
  if (press) all(press)[0].click();
  while (!all(shows).length) await painted();
}

// It's tried in the middle, and near each side.
async function takesTaps(control) {
  const scrolled = () => `${frame.contentWindow.scrollX} ${frame.contentWindow.scrollY}`;
  const before = scrolled();
  control.scrollIntoView({ block: "nearest", inline: "nearest", behavior: "instant" });

  // A toast follows the scrolling a frame later.
  if (scrolled() !== before && all(".toast").length) await painted();
  const { x, y, width, height } = control.getBoundingClientRect();
  return [[0.5, 0.5], [0.1, 0.5], [0.9, 0.5], [0.5, 0.1], [0.5, 0.9]].every(([across, down]) => {
    const layers = frame.contentDocument.elementsFromPoint(x + across * width, y + down * height);

    // A list may be cut off here, but all that's needed to play has to be within reach.
    if (!layers.includes(control)) return !control.matches(".bench *, nav > button, .figures *");

    // A toast hides what it lies on.
    return control.contains(layers[0]) || layers[0].closest(".toast");
  });
}

async function* problems() {
  for (const [name, screen] of Object.entries(screens)) {
    await bringUp(screen);
    if (getComputedStyle(all("html")[0]).fontSize !== `${font}px`) yield "The font wasn't set.";
    for (const [width, height] of widths.flatMap(width => heights.map(height => [width, height]))) {
      if (!all(screen.shows).length) await bringUp(screen);
      Object.assign(frame, { width, height });
      await painted();
      const controls = all(`${screen.within} :is(button, select, input, summary)`).filter(it => it.checkVisibility());
      const dead = [];
      for (const control of controls) {
        if (!await takesTaps(control)) dead.push(control.ariaLabel ?? control.textContent);
      }

      const where = `At ${width} by ${height}, with a font of ${font} px and ${name}`;
      if (!controls.length) yield `${where}, there's nothing to tap.`;
      if (dead.length) yield `${where}, these miss taps: ${dead.join(", ")}.`;
    }
  }
}

const found = await Array.fromAsync(problems()).catch(error => [`${error}`]);
fetch("/check", { method: "POST", body: JSON.stringify(found) });
</script>
