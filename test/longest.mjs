#!/usr/bin/env node
// Draws on the built page with a pointer that moves far more often than any real one.
import assert from "node:assert/strict"
import { test } from "node:test"
import { openSiteOrSkip } from "./support/chromium.mjs"

const site = await openSiteOrSkip()

// These three run in the page. Each move is a long one across and down, which takes the most room to
// save, and each scribble takes eleven seconds.
async function shade(scribbles, moves) {
  while (!document.querySelector("#plank")) await new Promise(resolve => setTimeout(resolve, 10))
  const plank = document.querySelector("#plank"), box = plank.getBoundingClientRect()
  for (let scribble = 0; scribble < scribbles; scribble++) {
    for (let i = 0; i <= moves; i++) {
      const type = i === 0 ? "pointerdown" : i === moves ? "pointerup" : "pointermove"
      const [clientX, clientY] = [box.x + box.width * (i % 2), box.y + box.height * (i % 2)]
      const event = new PointerEvent(type, { bubbles: true, clientX, clientY })
      Object.defineProperty(event, "timeStamp", { value: 11_000 * i / moves })
      plank.dispatchEvent(event)
    }
  }
}

async function moveAndAnswer() {
  while (!document.querySelector(".moves")) await new Promise(resolve => setTimeout(resolve, 10))
  for (const button of document.querySelectorAll(".moves button:first-child")) button.click()
  for (const button of document.querySelectorAll(".segmented button:last-child")) button.click()
  await new Promise(resolve => setTimeout(resolve, 10))
}

async function look() {
  for (let tries = 0; tries < 3000 && !document.querySelector(".scribble"); tries++) {
    await new Promise(resolve => setTimeout(resolve, 10))
  }

  return {
    points: [...document.querySelectorAll(".scribble .ink")].map(it => it.points.length),
    entries: [...document.querySelectorAll(".entry")].map(it => it.textContent),
    parts: [...document.querySelectorAll(".score [aria-pressed=true]")].map(it => it.textContent),
    notices: [...document.querySelectorAll(".toast")].map(it => it.innerText.split("\n")[0]),
    saved: JSON.parse(localStorage.getItem("plank")),
  }
}

function draw(scribbles, moves) {
  return site.evaluate("/", "", `(${shade})(${scribbles}, ${moves}).then(${moveAndAnswer}).then(${look})`)
}

test("a scribble with too many points to save ends at the limit, and says so", async () => {
  const { points, notices, saved } = await draw(1, 64_536)
  assert.deepEqual(points, [12_000])
  assert.deepEqual(notices, ["A scribble has 12,000 points at most, so that one ends here."])
  assert.ok(saved)
})

test("a full plank of the largest scribbles is changed and saved, and opens from a link", async () => {
  const { saved, entries } = await draw(8, 12_001)
  assert.match(entries[0], /^Comes in on beat 4[½⅔] of bar \d+$/)
  const { points, parts, entries: opened } = await site.evaluate(`/#${saved}`, "", `(${look})()`)
  assert.deepEqual(points, Array(8).fill(12_000))
  assert.deepEqual(opened, entries)
  assert.deepEqual(parts, Array(8).fill("Answer"))
})
