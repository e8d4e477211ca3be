// Steps of practice, for the scripts that look at the built site.
const pause = (ms) => new Promise((resolve) => setTimeout(resolve, ms));

const namesOfKinds = { curl: "curls", twist: "twists", fold: "folds", coil: "coils", slip: "slip loops" };

// Opens a question of this kind and level. Its cord is the same on every run.
export async function startPractice(tab, kind, level) {
  const stopPreparing = await tab.runBeforeLoad(prepare, { standings: [[kind, { level }]] });
  await tab.visit("/");
  await tab.click("Practice");
  await stopPreparing();
  await tab.click(`Practice ${namesOfKinds[kind]}`);
  await tab.waitFor(".question");

  // The page ignores a press that comes too soon.
  await pause(400);
}

// This runs in the page, before it loads.
function prepare(levels) {
  localStorage.clear();
  localStorage.setItem("knot-or-no-knot-levels", JSON.stringify(levels));
  let state = 1;
  crypto.getRandomValues = (numbers) => {
    const bytes = new Uint8Array(numbers.buffer, numbers.byteOffset, numbers.byteLength);
    for (const at of bytes.keys()) bytes[at] = (state = (state * 48271) % 2147483647) & 255;
    return numbers;
  };
}

// Lifts a loop and waits for the cord to stop, or returns false if there's none left to lift.
export async function lift(tab) {
  if (await tab.run(() => document.querySelector(".lift").disabled)) return false;
  const lineOf = () => tab.run(() => document.querySelector(".whole").getAttribute("points"));
  const before = await lineOf();
  await tab.click("Lift a loop");
  while ((await lineOf()) === before) await pause(30);
  await tab.waitFor(".mat:not(:has(.held))");
  return true;
}
