#!/usr/bin/env node
// Draws on the built page with a pointer that moves far more often than any real one.
import assert from "node:assert/strict"
import { writeFileSync } from "node:fs"
import { after, test } from "node:test"
import { findChromium, openSite } from "./support/chromium.mjs"

const chromium = findChromium()
if (!chromium) {
  writeFileSync(process.env.SKIP_FILE, "Chromium isn't on PATH, and CHROME_PATH wasn't passed on.")
  process.exit(0)
}

const site = await openSite(chromium, process.env.SITE)
after(() => site.close())

// This runs in the page. It shades to and fro, with all of the moves in eleven seconds.
async function shade(moves) {
  const pause = () => new Promise(resolve => setTimeout(resolve, 50))
  while (!document.querySelector("#plank")) await pause()
  const plank = document.querySelector("#plank"), box = plank.getBoundingClientRect()
  for (let i = 0; i <= moves; i++) {
    const type = i === 0 ? "pointerdown" : i === moves ? "pointerup" : "pointermove"
    const clientX = box.x + 100 + 2 * Math.abs(i % 400 - 200)
    const event = new PointerEvent(type, { bubbles: true, clientX, clientY: box.y + 100 })
    Object.defineProperty(event, "timeStamp", { value: 11_000 * i / moves })
    plank.dispatchEvent(event)
  }

  await pause()
  return {
    points: [...document.querySelectorAll(".scribble .ink")].map(it => it.points.length),
    isSaved: localStorage.getItem("plank") !== null,
    notices: [...document.querySelectorAll(".toast")].map(it => it.innerText.trim()),
  }
}

test("a scribble with too many points to save ends at the limit, and says so", async () => {
  assert.deepEqual(await site.evaluate("/", "", `(${shade})(64_536)`), {
    points: [12_000],
    isSaved: true,
    notices: ["A scribble has 12,000 points at most, so that one ends here."],
  })
})
