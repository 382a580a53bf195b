<!doctype html>
<iframe src="/?cut=2027-01-12" style="border: 0"></iframe>
<script type="module">
// lists-fit.py fills these in.
const halves = HALVES;

// A desktop, the narrowest window with that layout, two phones, and one on its side.
const windows = [[1280, 800], [896, 600], [390, 800], [320, 568], [800, 380]];

// The page's own font, and then one of the widest that a visitor might get.
const fonts = ["", '"DejaVu Sans", Verdana'];

const frame = document.querySelector("iframe");
const all = selector => [...frame.contentDocument.querySelectorAll(selector)];
const width = element => element.getBoundingClientRect().width;

// The width that the browser would give a list to show just the half that's chosen.
function neededWidth(list) {
  list.style.cssText = "field-sizing: content; width: auto; min-width: 0; max-width: none; flex: none";
  const needed = width(list);
  list.style.cssText = "";
  return needed;
}

function widestHalf(list) {
  const { fontWeight, fontSize, fontFamily } = getComputedStyle(list);
  const pen = document.createElement("canvas").getContext("2d");
  pen.font = `${fontWeight} ${fontSize} ${fontFamily}`;
  return halves.reduce((a, b) => (pen.measureText(b).width > pen.measureText(a).width ? b : a));
}

function* problemsWith(shown) {
  const lists = all(".needle select");
  lists.forEach((list, at) => (list.selectedOptions[0].text = shown[at]));
  for (const [at, list] of lists.entries()) {
    const [has, needs] = [width(list), neededWidth(list)];
    if (has + 0.1 < needs) yield `${shown[at]} needs ${needs} pixels, and has ${has}`;
  }

  const parts = all(".needle :is(select, input, button)").map(part => part.getBoundingClientRect());
  const edges = [0, ...parts.flatMap(part => [part.left, part.right]), frame.clientWidth];
  if (edges.some((edge, at) => at > 0 && edge + 0.1 < edges[at - 1])) {
    yield `beside ${shown[0]}, the controls overlap or leave the window`;
  }
}

async function* problems() {
  while (all(".needle select").length < 2) await new Promise(done => setTimeout(done, 50));
  for (const [across, down] of windows) {
    Object.assign(frame, { width: across, height: down });
    await new Promise(done => setTimeout(done, 100));
    for (const font of fonts) {
      frame.contentDocument.documentElement.style.setProperty("--font-sans", font);
      const widest = widestHalf(all(".needle select")[0]);
      for (const problem of [...problemsWith(["HOME", "WORK"]), ...problemsWith([widest, widest])]) {
        yield `At ${across} by ${down}, in ${font || "the page's font"}: ${problem}.`;
      }
    }
  }
}

const found = await Array.fromAsync(problems()).catch(error => [`${error}`]);
fetch("/check", { method: "POST", body: JSON.stringify(found) });
</script>
