#!/usr/bin/env node
// The page tests' windows have no scrollbar. With one, a narrow window's headline wraps past the room
// that's kept for it, and the timeline still has to hold still in a drag.
import assert from "node:assert/strict";
import { withTab } from "./lib/chromium.mjs";

await withTab(async (tab) => {
  const track = () => tab.run(async () => {
    await new Promise(requestAnimationFrame);
    return document.querySelector(".track").getBoundingClientRect().toJSON();
  });

  await tab.visit("/", 360, 800);
  assert.ok(await tab.run(() => document.documentElement.clientWidth < innerWidth));
  const before = await track();
  for (let month = 0; month < 24; month++) {
    await tab.call("Input.dispatchMouseEvent", {
      type: month === 0 ? "mousePressed" : "mouseMoved",
      button: "left",
      x: before.x + (before.width * (month + 0.5)) / 24,
      y: before.bottom - 10,
    });
    assert.deepEqual(await track(), before);
  }

  const months = await tab.run(() => document.querySelector(".months").textContent);
  assert.equal(months, "January 2025 to December 2026");
});
