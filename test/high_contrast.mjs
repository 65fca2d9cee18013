#!/usr/bin/env node
// Takes pictures of the page with forced colors on, and looks in them for what the charts draw.
import assert from "node:assert/strict";
import { withTab } from "./lib/chromium.mjs";

const themes = ["dark", "light"];

async function setColors(tab, theme, forced) {
  const features = [
    { name: "forced-colors", value: forced },
    { name: "prefers-color-scheme", value: theme },
    { name: "prefers-reduced-motion", value: "reduce" },
  ];
  await tab.call("Emulation.setEmulatedMedia", { features });
}

// The window is as tall as the page, so that one picture has all of it.
function open(tab, address, width) {
  return tab.visit(address, width, width < 1000 ? 7500 : 3500);
}

// For each box, the share of its pixels that have a contrast of 3 to 1 with the page's background.
async function sharesSeen(tab, boxes) {
  const { data } = await tab.call("Page.captureScreenshot", { optimizeForSpeed: true });
  return tab.run(async (png, boxes) => {
    const bytes = Uint8Array.from(atob(png), (char) => char.charCodeAt(0));
    const picture = await createImageBitmap(new Blob([bytes]));
    const pen = new OffscreenCanvas(picture.width, picture.height).getContext("2d");
    pen.drawImage(picture, 0, 0);
    const linear = (c) => (c <= 10 ? c / 3294.6 : ((c / 255 + 0.055) / 1.055) ** 2.4);
    const lights = ({ x, y, width, height }) => {
      const whole = [x, y, Math.max(width, 1), Math.max(height, 1)].map(Math.round);
      const rgba = [...pen.getImageData(...whole).data].map(linear);
      const light = (at) => 0.2126 * rgba[at] + 0.7152 * rgba[at + 1] + 0.0722 * rgba[at + 2];
      return Array.from({ length: rgba.length / 4 }, (_, i) => light(4 * i) + 0.05);
    };
    const [page] = lights({ x: 0, y: 0, width: 1, height: 1 });
    const standsOut = (light) => Math.max(light / page, page / light) >= 3;
    return boxes.map(lights).map((all) => all.filter(standsOut).length / all.length);
  }, data, boxes);
}

async function theBestQuarterHasItsCharts(tab, theme) {
  await setColors(tab, theme, "active");
  await open(tab, "/", 1366);
  const wanted = {
    ".step .bar": 7, ".month .bar": 24, ".whole": 1, ".part .bar": 12, ".in-hand": 1, ".day": 31,
  };
  const seen = {};
  for (const selector in wanted) {
    const boxes = await tab.run((selector) => {
      return [...document.querySelectorAll(selector)].map((e) => e.getBoundingClientRect().toJSON());
    }, selector);
    seen[selector] = (await sharesSeen(tab, boxes)).filter((share) => share >= 0.5).length;
  }
  assert.deepEqual(seen, wanted);

  const alongTheCashLine = await tab.run(() => {
    const line = document.querySelector("polyline");
    return Array.from({ length: 100 }, (_, i) => {
      const point = line.getPointAtLength((line.getTotalLength() * (i + 0.5)) / 100);
      const { x, y } = point.matrixTransform(line.getScreenCTM());
      return { x: x - 1, y: y - 1, width: 2, height: 2 };
    });
  });
  assert.ok((await sharesSeen(tab, alongTheCashLine)).every((share) => share >= 0.5));
}

// Whatever is painted in a color of its own and has nothing in it, such as a bar or a legend's key.
// Each box has `top`, which is measured from its panel's. Stet's look answers for its own controls.
async function marks(tab) {
  const computedStyles = ["background-color", "background-image"];
  const { strings, documents } = await tab.call("DOMSnapshot.captureSnapshot", { computedStyles });
  const { nodes, layout } = documents[0];
  const tag = (node) => strings[nodes.nodeName[node]];
  const named = (node) => `${tag(node)} ${nodes.attributes[node].map((at) => strings[at]).join(" ")}`;
  const lineage = (node) => (node < 0 ? [] : [node, ...lineage(nodes.parentIndex[node])]);
  const parents = new Set(nodes.parentIndex.filter((_, child) => !tag(child).startsWith("::")));
  const found = new Map();
  layout.nodeIndex.forEach((node, at) => {
    const panel = layout.nodeIndex.indexOf(lineage(node).find((above) => tag(above) === "SECTION"));
    const isControl = lineage(node).some((above) => ["INPUT", "SELECT"].includes(tag(above)));
    const [x, y, width, height] = layout.bounds[at];
    if (panel < 0 || isControl || parents.has(node) || width * height === 0) return;
    const id = nodes.backendNodeId[node];
    if (tag(node) === "#text" || found.has(id)) return;
    const [color, image] = layout.styles[at].map((style) => strings[style]);
    const plain = ["rgba(0, 0, 0, 0)", strings[layout.styles[panel][0]]];
    const name = lineage(node).slice(0, 2).map(named).join(" in ");
    const box = { x, y, width, height, top: y - layout.bounds[panel][1] };
    found.set(id, { name, box, isPainted: image !== "none" || !plain.includes(color) });
  });
  return found;
}

async function allThatIsPaintedIsSeen(tab, address, width, theme) {
  await setColors(tab, theme, "none");
  await open(tab, address, width);
  const ordinary = [...(await marks(tab))].filter(([, mark]) => mark.isPainted);
  assert.ok(ordinary.length > 60);
  await setColors(tab, theme, "active");
  const forced = await marks(tab);
  const boxes = ordinary.map(([id]) => forced.get(id).box);
  const shares = await sharesSeen(tab, boxes);
  const faults = ordinary.flatMap(([, { name, box }], i) => {
    const sides = ["x", "top", "width", "height"];
    const hasMoved = sides.some((side) => Math.abs(boxes[i][side] - box[side]) > 0.5);
    return [shares[i] < 0.5 && `unseen: ${name}`, hasMoved && `moved: ${name}`].filter(Boolean);
  });
  assert.deepEqual(faults, [], `${address} at ${width}, ${theme}:\n${faults.join("\n")}`);
}

// Between them, these have bars that are chosen, passed over and negative, and a ticked invoice.
const addresses = [
  "/",
  "/?step=invoices&by=customer&name=Bistro%20Lune&chase=INV-1233_INV-1242",
  "/?from=2026-01&to=2026-02&step=withdrawals&expected=off",
];

await withTab(async (tab) => {
  for (const theme of themes) {
    for (const address of addresses) {
      for (const width of [1366, 390]) await allThatIsPaintedIsSeen(tab, address, width, theme);
    }
    await theBestQuarterHasItsCharts(tab, theme);
  }
});
