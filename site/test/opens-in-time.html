<!doctype html>
<iframe width="1280" height="800" style="border: 0"></iframe>
<script type="module">
const frame = document.querySelector("iframe");
const find = selector => frame.contentDocument.querySelector(selector);
const pause = () => new Promise(done => setTimeout(done, 5));
const painted = () => new Promise(done => requestAnimationFrame(() => setTimeout(done)));

function daysAgo(count) {
  const now = new Date();
  return new Date(Date.UTC(now.getFullYear(), now.getMonth(), now.getDate() - count)).toISOString().slice(0, 10);
}

const joins = Array.from({ length: 9 }, (_, row) => ({ left: row, right: row, letters: "ab" }));
const best = { joins, finest: 9, is_helped: true };
const many = (count, make) => Array.from({ length: count }, (_, at) => make(at));

// Each has the album's outcomes, the basket's pieces, and what the panel should then show.
const players = {
  "a streak of 2,000 days": [many(2000, at => ({ pattern: daysAgo(at), best, is_counted: true })), [], /Streak\s+2000/],
  "2,000 numbered cuts": [many(2000, at => ({ pattern: `rent-${at}`, best })), [], /Rent no. 1999\s+Closed/],
  "200 more from an earlier version": [
    many(2000, at => ({ pattern: `gash-${at}`, best })),
    many(200, at => ({ code: `rent-${at}`, joins })),
    /Rent no. 199\s/,
  ],
};

async function timeToOpen(outcomes, pieces) {
  localStorage.album = JSON.stringify({ outcomes });
  localStorage.basket = JSON.stringify({ pieces });
  await new Promise(done => Object.assign(frame, { onload: done, src: "/?cut=practice" }));
  while (!find(".needle")) await pause();

  const start = performance.now();
  find("[aria-label='My cuts']").click();
  while (!find(".days button")) await pause();
  await painted();
  return performance.now() - start;
}

// Removes the first cut in the list, if there is one, and brings it back.
async function timeToRemoveAndUndo() {
  const first = () => find(".numbered .icon")?.ariaLabel;
  const removed = first();
  if (!removed) return 0;

  const start = performance.now();
  find(".numbered .icon").click();
  while (first() === removed || !find(".toast button")) await pause();
  find(".toast button").click();
  while (first() !== removed) await pause();
  await painted();
  return performance.now() - start;
}

async function* problems() {
  for (const [player, [outcomes, pieces, expected]] of Object.entries(players)) {
    // Other tests share the machine, so this takes the best of three fresh visits.
    const [times, removals] = [[], []];
    while (times.length < 3) {
      times.push(await timeToOpen(outcomes, pieces));
      removals.push(await timeToRemoveAndUndo());
    }

    if (Math.min(...removals) > 2000) yield `With ${player}, Remove and Undo took ${removals.map(Math.round)} ms.`;
    if (Math.min(...times) > 1000) yield `With ${player}, it took ${times.map(Math.round)} ms.`;
    if (!expected.test(find(".my-cuts").innerText)) yield `With ${player}, it doesn't show ${expected}.`;
  }
}

const found = await Array.fromAsync(problems()).catch(error => [`${error}`]);
fetch("/check", { method: "POST", body: JSON.stringify(found) });
</script>
