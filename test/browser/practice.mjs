// Steps of practice, for the scripts that look at the built site.
const pause = (ms) => new Promise((resolve) => setTimeout(resolve, ms));

// With no games played, the report has its rows in this order.
const kinds = ["curl", "twist", "fold", "coil", "slip"];

// Opens a question of this kind and level. Its cord is the same on every run.
export async function startPractice(tab, kind, level) {
  await tab.send("Page.enable");
  const { identifier } = await tab.send("Page.addScriptToEvaluateOnNewDocument", {
    source: `(${prepare})(${JSON.stringify({ standings: [[kind, { level }]] })})`,
  });

  await tab.visit("/");
  await tab.click(".title button:last-child");
  await tab.send("Page.removeScriptToEvaluateOnNewDocument", { identifier });
  await tab.click(`.report li:nth-child(${kinds.indexOf(kind) + 1}) button`);
  await tab.waitFor(".question");

  // The page ignores a press that comes too soon.
  await pause(400);
}

// This runs in the page, before it loads.
function prepare(levels) {
  localStorage.clear();
  localStorage.setItem("knot-or-no-knot-levels", JSON.stringify(levels));
  let state = 1;
  crypto.getRandomValues = (numbers) => {
    const bytes = new Uint8Array(numbers.buffer, numbers.byteOffset, numbers.byteLength);
    for (const at of bytes.keys()) bytes[at] = (state = (state * 48271) % 2147483647) & 255;
    return numbers;
  };
}

// Lifts a loop and waits for the cord to stop, or returns false if there's none left to lift.
export async function lift(tab) {
  if (await tab.run(() => document.querySelector(".lift").disabled)) return false;
  const lineOf = () => tab.run(() => document.querySelector(".whole").getAttribute("points"));
  const before = await lineOf();
  await tab.click(".lift");
  while ((await lineOf()) === before) await pause(30);
  await tab.waitFor(".mat:not(:has(.held))");
  return true;
}
