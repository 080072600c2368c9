#!/usr/bin/env node
// Crashes Chromium's graphics process, which wipes every canvas, and checks that nothing is lost.
import assert from "node:assert/strict";
import { eventually, withPage } from "./support/chromium.mjs";

// A canvas is only lost if a GPU draws it, so these give Chromium one in software.
const flags = [
  "--enable-gpu", "--use-gl=angle", "--use-angle=swiftshader", "--enable-unsafe-swiftshader",
  "--ignore-gpu-blocklist", "--enable-gpu-rasterization", "--disable-gpu-process-crash-limit",
];

const sixGrooves = [
  [32, 6, 47, 15], [64, 11, 47, 15], [73, 30, 54, 37], [52, 49, 54, 37],
  [18, 44, 24, 31], [10, 20, 24, 31],
];

// Each of these is made to give nothing, as when a phone is short of memory.
const breakdowns = [
  ["HTMLCanvasElement", "getContext"], ["CanvasRenderingContext2D", "fillRect"],
  ["HTMLCanvasElement", "toBlob"],
];

function setUp() {
  window.restored = new Set();
  addEventListener("contextrestored", (event) => restored.add(event.target), true);

  // Every frame counts as a long one, so that a summer is soon over.
  const requestFrame = requestAnimationFrame;
  window.requestAnimationFrame = (callback) => requestFrame((time) => callback(time * 100));

  window.saved = [];
  const makeUrl = URL.createObjectURL;
  URL.createObjectURL = (file) => {
    saved.push(file);
    return makeUrl(file);
  };
}

await withPage({ flags, width: 390, height: 844, setUp }, async (page) => {
  await page.sendToBrowser("Browser.setDownloadBehavior", { behavior: "deny" });

  const pictures = () =>
    page.run(() => [...document.querySelectorAll("canvas")].map((it) => it.toDataURL()).join());

  async function reset() {
    await page.run(() => restored.clear());
    await page.sendToBrowser("Browser.crashGpuProcess");
    await eventually("every canvas has been lost and restored", () =>
      page.run(() => [...document.querySelectorAll("canvas")].every((it) => restored.has(it))));
  }

  async function stillPictures() {
    let seen;
    await eventually("the canvases are still", async () => {
      seen = await pictures();
      for (let frame = 0; frame < 5; frame++) {
        await page.run(() => new Promise(requestAnimationFrame));
      }

      return seen === await pictures();
    });

    return seen;
  }

  async function checkReset(moment) {
    const before = await stillPictures();
    await reset();
    await eventually(`every canvas looks as it did ${moment}`, async () =>
      before === await pictures());
  }

  async function takeSaved() {
    await eventually("the map is saved", () => page.run(() => saved.length > 0));
    return page.run(async () => new Uint8Array(await saved.pop().arrayBuffer()).join());
  }

  const ice =
    await page.run(() => document.querySelector(".stage").getBoundingClientRect().toJSON());
  const mouse = (type, column, row) => page.send("Input.dispatchMouseEvent", {
    type, button: "left", clickCount: 1,
    x: ice.x + (column + 0.5) * ice.width / 84, y: ice.y + (row + 0.5) * ice.height / 56,
  });
  for (const [fromColumn, fromRow, column, row] of sixGrooves) {
    await mouse("mousePressed", fromColumn, fromRow);
    await mouse("mouseMoved", column, row);
    await mouse("mouseReleased", column, row);
  }

  await page.waitFor("floods Day 2, 18:50");
  await checkReset("before the thaw");

  await page.click("Look ahead");
  await page.waitFor("Foreseen");
  await checkReset("while looking ahead");

  // A reset while the clock runs has to leave the picture that another would paint afresh.
  await page.click("Start the thaw");
  await reset();
  await page.click("Pause");
  await page.waitFor("outlook to");
  await checkReset("while paused");

  // The rest of the summer would take minutes to paint in software, and this canvas goes with it.
  await page.run(() => {
    const pen = document.querySelector("canvas[role=img]").getContext("2d");
    pen.fill = pen.stroke = pen.fillRect = pen.clearRect = () => {};
    document.querySelector("main").style.opacity = 0;
  });
  await page.click("Fast");
  await page.click("Resume");
  await page.waitFor("Damp, but still here: 60%");

  for (const [owner, method] of breakdowns) {
    await page.run((owner, method) => {
      const { prototype } = window[owner], original = prototype[method];
      prototype[method] = (first) => method === "toBlob" ? first(null) : null;
      window.mend = () => prototype[method] = original;
    }, owner, method);
    await page.click("Save the map");
    await page.waitFor("The map couldn’t be drawn");
    await page.run(() => mend());
    assert.equal(await page.run(() => saved.length), 0);
    await page.click("Play again");
    await page.waitFor("Abandon this map without saving it?");
    await page.click("Keep it");
    await page.run(() => document.querySelector(".toast button").click());
    await eventually("the notice has gone", async () => !await page.shows("The map couldn’t"));
  }

  await page.click("Save the map");
  const map = await takeSaved();
  await checkReset("at the summer's end");
  await page.click("Save the map");
  assert(await takeSaved() === map, "The map that's saved after a reset is another picture.");

  await page.run(() => {
    addEventListener("contextlost", () => document.querySelector(".field button").click(), true);
  });
  await reset();
  assert(await takeSaved() === map, "The map that's saved during a reset is another picture.");

  // The map's names are painted again for a new width.
  await page.resize(844, 390);
  await checkReset("once the phone was turned");
});
