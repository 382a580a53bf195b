<!doctype html>
<iframe width="1280" height="800" style="border: 0"></iframe>
<script type="module">
const frame = document.querySelector("iframe");
const all = selector => [...frame.contentDocument.querySelectorAll(selector)];
const texts = selector => all(selector).map(element => element.textContent.trim());
const pause = ms => new Promise(done => setTimeout(done, ms));

async function openWith(code, rows) {
  const joins = rows.map(([left, right, letters]) => ({ left, right, letters }));
  localStorage.clear();
  localStorage.basket = JSON.stringify({ pieces: [{ code, joins }] });
  await new Promise(done => Object.assign(frame, { onload: done, src: `/?cut=${code}` }));
  while (!all(".bench button").length) await pause(5);
}

// The wait afterward keeps the next click from being the second of a double.
async function clickTopRow(button) {
  const [canvas] = all("canvas");
  const box = canvas.getBoundingClientRect();
  const at = { clientX: box.x + box.width / 2, clientY: box.y + box.height / 4 };
  for (const type of ["pointerdown", "pointerup"]) {
    const details = { ...at, button, pointerId: 1, pointerType: "mouse", bubbles: true };
    canvas.dispatchEvent(new frame.contentWindow.PointerEvent(type, details));
  }

  await pause(600);
}

async function* problemsWithButtons() {
  await openWith("nick-12", [[0, 0, "ita"], [1, 1, "i"]]);
  for (const [name, button, expected] of [["middle", 1, "levitate hesitate"], ["left", 0, "hesitate"]]) {
    await clickTopRow(button);
    const words = texts(".sewn .spelling").join(" ");
    if (words !== expected) yield `After a click with the ${name} button, the words are "${words}".`;
  }
}

async function* problemsWithCopying() {
  await openWith("nick-3", [[0, 1, "mi"], [1, 2, "cr"], [3, 3, ""], [4, 4, "ue"]]);
  frame.contentWindow.navigator.clipboard.writeText = () => Promise.reject(new Error("refused"));
  all("button").find(button => button.textContent.trim() === "Share").click();
  await pause(30_000);

  // A notice ends with the button that dismisses it.
  const expected = `This browser wouldn't copy it. The link is ${location.origin}/?cut=nick-3×`;
  if (!texts(".toast").includes(expected)) yield `Half a minute after Share, the notices are "${texts(".toast")}".`;
}

async function* problems() {
  yield* problemsWithButtons();
  yield* problemsWithCopying();
}

const found = await Array.fromAsync(problems()).catch(error => [`${error}`]);
fetch("/check", { method: "POST", body: JSON.stringify(found) });
</script>
