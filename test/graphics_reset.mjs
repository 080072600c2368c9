#!/usr/bin/env node
// Crashes Chromium's graphics process, which wipes every canvas, and checks that nothing is lost.
import assert from "node:assert/strict";
import { setTimeout as sleep } from "node:timers/promises";
import { eventually, withPage } from "./support/chromium.mjs";

// A canvas is only lost if a GPU draws it, so these give Chromium one in software.
const flags = [
  "--enable-gpu", "--use-gl=angle", "--use-angle=swiftshader", "--enable-unsafe-swiftshader",
  "--ignore-gpu-blocklist", "--enable-gpu-rasterization", "--disable-gpu-process-crash-limit",
];

const sixGrooves = [
  [32, 6, 47, 15], [64, 11, 47, 15], [73, 30, 54, 37], [52, 49, 54, 37], [18, 44, 24, 31], [10, 20, 24, 31],
];

function setUp() {
  window.restored = new Set();
  addEventListener("contextrestored", (event) => restored.add(event.target), true);

  // Every frame counts as a long one, so that a summer is soon over.
  const requestFrame = requestAnimationFrame;
  window.requestAnimationFrame = (callback) => requestFrame((time) => callback(time * 100));

  window.saved = [];
  const makeUrl = URL.createObjectURL;
  URL.createObjectURL = (file) => {
    if (file.type === "image/png") saved.push(file);
    return makeUrl(file);
  };
}

await withPage({ flags, width: 390, height: 844, setUp }, async (page) => {
  await page.sendToBrowser("Browser.setDownloadBehavior", { behavior: "deny" });

  const screenshot = async () => (await page.send("Page.captureScreenshot")).data;

  async function checkReset(moment) {
    let before;
    await eventually("the page is still", async () => {
      before = await screenshot();
      await sleep(500);
      return before === await screenshot();
    });

    await page.run(() => restored.clear());
    await page.sendToBrowser("Browser.crashGpuProcess");
    await eventually("every canvas has been lost and restored", () =>
      page.run(() => [...document.querySelectorAll("canvas")].every((it) => restored.has(it))));
    await eventually(`the page looks as it did ${moment}`, async () => before === await screenshot());
  }

  async function savedMap() {
    await page.click("Save the map");
    await eventually("the map is saved", () => page.run(() => saved.length > 0));
    return page.run(async () => new Uint8Array(await saved.pop().arrayBuffer()).join());
  }

  const ice = await page.run(() => document.querySelector(".stage").getBoundingClientRect().toJSON());
  const mouse = (type, column, row) => page.send("Input.dispatchMouseEvent", {
    type, button: "left", clickCount: 1,
    x: ice.x + (column + 0.5) * ice.width / 84, y: ice.y + (row + 0.5) * ice.height / 56,
  });
  for (const [fromColumn, fromRow, column, row] of sixGrooves) {
    await mouse("mousePressed", fromColumn, fromRow);
    await mouse("mouseMoved", column, row);
    await mouse("mouseReleased", column, row);
  }

  await page.waitFor("floods Day 2, 18:50");
  await checkReset("before the thaw");

  await page.click("Fast");
  await page.click("Start the thaw");
  await page.waitFor("Damp, but still here: 60%");
  const map = await savedMap();
  await checkReset("at the summer's end");
  assert(await savedMap() === map, "The map that's saved after a reset is another picture.");
});
