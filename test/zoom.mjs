#!/usr/bin/env node
// Zooms a phone in on the ice, and checks that a swipe still gets back to the controls.
import assert from "node:assert/strict";
import { setTimeout as sleep } from "node:timers/promises";
import { eventually, withPage } from "./support/chromium.mjs";

// Finds the middle of 44 pixels by 44, at an edge of the screen, where a finger wouldn't draw.
function findStrip() {
  const { offsetLeft, offsetTop, width, height, scale } = visualViewport;
  const isIce = (x, y) =>
    document.elementFromPoint(offsetLeft + x / scale, offsetTop + y / scale)?.matches("canvas");
  const [right, bottom] = [width * scale, height * scale];
  return [[22, bottom / 2], [right - 22, bottom / 2], [right / 2, 22], [right / 2, bottom - 22]]
    .find(([x, y]) => [x - 21, x + 21].every((x) => !isIce(x, y - 21) && !isIce(x, y + 21)));
}

for (const [width, height, scale] of [[844, 390, 2.5], [390, 844, 4.5]]) {
  await withPage({ width, height, isPhone: true }, async (page) => {
    const touch = (type, ...touchPoints) =>
      page.send("Input.dispatchTouchEvent", { type, touchPoints });

    await page.send("Emulation.setPageScaleFactor", { pageScaleFactor: scale });
    await page.run(() => {
      document.querySelector(".stage").scrollIntoView({ block: "center", inline: "center" });
    });
    await eventually("the ice fills the screen", () => page.run(() => {
      const ice = document.querySelector(".stage").getBoundingClientRect();
      const { offsetLeft, offsetTop, width, height } = visualViewport;
      return ice.left < offsetLeft && offsetLeft + width < ice.right &&
        ice.top < offsetTop && offsetTop + height < ice.bottom;
    }));
    await eventually("there's a strip to swipe on", () => page.run(findStrip));

    // DevTools takes the page's pixels, and not the screen's.
    const [x, y] = (await page.run(findStrip)).map((pixels) => pixels / scale);
    const top = await page.run(() => visualViewport.pageTop);
    await touch("touchStart", { x, y });
    for (let step = 1; step <= 10; step++) {
      await touch("touchMove", { x, y: y + step * 15 / scale });
      await sleep(20);
    }

    await touch("touchEnd");
    await eventually("the page has scrolled", () =>
      page.run((top) => visualViewport.pageTop < top - 10, top));
    assert(await page.shows("80 m of work left"), "The swipe worked on the ice.");
  });
}
