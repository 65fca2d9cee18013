#!/usr/bin/env node
// Takes pictures of the page with forced colors on, and looks in them for what the charts draw.
import assert from "node:assert/strict";
import { withTab } from "./lib/chromium.mjs";

const themes = ["dark", "light"];

// The window is as tall as the page, so that one picture has all of it.
async function open(tab, address, width, theme, forced) {
  const features = [
    { name: "forced-colors", value: forced },
    { name: "prefers-color-scheme", value: theme },
    { name: "prefers-reduced-motion", value: "reduce" },
  ];
  await tab.call("Emulation.setEmulatedMedia", { features });
  await tab.visit(address, width, width < 1000 ? 7500 : 3500);
}

// For each box, the share of its pixels that have a contrast of 3 to 1 with the page's background.
async function sharesSeen(tab, boxes) {
  const { data } = await tab.call("Page.captureScreenshot", { optimizeForSpeed: true });
  return tab.run(async (png, boxes) => {
    const bytes = Uint8Array.from(atob(png), (char) => char.charCodeAt(0));
    const picture = await createImageBitmap(new Blob([bytes]));
    const pen = new OffscreenCanvas(picture.width, picture.height).getContext("2d");
    pen.drawImage(picture, 0, 0);
    const linear = (c) => (c <= 10 ? c / 3294.6 : ((c / 255 + 0.055) / 1.055) ** 2.4);
    const lights = ({ x, y, width, height }) => {
      const whole = [x, y, Math.max(width, 1), Math.max(height, 1)].map(Math.round);
      const rgba = [...pen.getImageData(...whole).data].map(linear);
      const light = (at) => 0.2126 * rgba[at] + 0.7152 * rgba[at + 1] + 0.0722 * rgba[at + 2];
      return Array.from({ length: rgba.length / 4 }, (_, i) => light(4 * i) + 0.05);
    };
    const [page] = lights({ x: 0, y: 0, width: 1, height: 1 });
    const standsOut = (light) => Math.max(light / page, page / light) >= 3;
    return boxes.map(lights).map((all) => all.filter(standsOut).length / all.length);
  }, data, boxes);
}

async function theBestQuarterHasItsCharts(tab, theme) {
  await open(tab, "/", 1366, theme, "active");
  const wanted = {
    ".step .bar": 7, ".month .bar": 24, ".whole": 1, ".part .bar": 12, ".in-hand": 1, ".day": 31,
  };
  const seen = {};
  for (const selector in wanted) {
    const boxes = await tab.run((selector) => {
      return [...document.querySelectorAll(selector)].map((e) => e.getBoundingClientRect().toJSON());
    }, selector);
    seen[selector] = (await sharesSeen(tab, boxes)).filter((share) => share >= 0.5).length;
  }
  assert.deepEqual(seen, wanted);

  const alongTheCashLine = await tab.run(() => {
    const line = document.querySelector("polyline");
    return Array.from({ length: 100 }, (_, i) => {
      const point = line.getPointAtLength((line.getTotalLength() * (i + 0.5)) / 100);
      const { x, y } = point.matrixTransform(line.getScreenCTM());
      return { x: x - 1, y: y - 1, width: 2, height: 2 };
    });
  });
  assert.ok((await sharesSeen(tab, alongTheCashLine)).every((share) => share >= 0.5));
}

await withTab(async (tab) => {
  for (const theme of themes) await theBestQuarterHasItsCharts(tab, theme);
});
