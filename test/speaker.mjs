#!/usr/bin/env node
// Listens to the real speaker. The built page plays through Chromium's Web Audio, and these tests
// pick the knocks out of the samples that would have reached the ear.
import assert from "node:assert/strict"
import { readFileSync } from "node:fs"
import { test } from "node:test"
import { openSiteOrSkip } from "./support/chromium.mjs"
import { knocksIn } from "./support/ear.mjs"

const recorder = readFileSync(new URL("support/recorder.js", import.meta.url), "utf8")
const site = await openSiteOrSkip()

const [version, quickPace, steadyPace] = [2, 0, 1]

// A link to these scribbles at 100 beats a minute, so a beat lasts 600 ms and a bar 2400. Each is a
// list of corners, as [x, y, ms]. It's in version 2, which old_jigs.stet reads.
function linkTo(...scribbles) { return linkAt(100, steadyPace, scribbles) }

function linkAt(tempo, pace, scribbles) {
  const numbers = [version, tempo]
  scribbles.map(pointsThrough).forEach((points, ink) => {
    numbers.push(ink, pace, points.length)
    points.forEach((point, i) => {
      numbers.push(...point.map((it, axis) => it - (points[i - 1]?.[axis] ?? 0)))
    })
  })

  const bytesOf = n => Math.abs(n) <= 127 ? [n + 127] : [255, (n + 1000) >> 8, (n + 1000) & 255]
  return `/#${Buffer.from(numbers.flatMap(bytesOf)).toString("base64url")}`
}

// The pen leaves each corner at once, so that it taps at just the corner's time.
function pointsThrough(corners) {
  return corners.flatMap(([x, y, ms], i) => {
    const next = corners[i + 1]
    return next ? [[x, y, ms], [(x + next[0]) / 2, (y + next[1]) / 2, ms]] : [[x, y, ms]]
  })
}

// Heel, toe, toe and heel on the left, in twos, drawn a little unevenly.
const red = [
  [0, 480, 0], [120, 480, 300], [60, 480, 615], [120, 480, 900], [0, 480, 1190], [90, 480, 1490],
]

// Four toes on the right, in threes.
const blue = [
  [700, 480, 0], [780, 480, 300], [700, 480, 700], [780, 480, 900], [700, 480, 1300],
  [780, 480, 1500],
]

// Opens the link, presses Dance, and takes the steps, which recorder.js describes.
function listen(link, ...steps) { return listenWithBuffer(1024, link, ...steps) }

async function listenWithBuffer(samples, link, ...steps) {
  const all = JSON.stringify([{ click: "Dance" }, ...steps])
  return knocksIn(await site.evaluate(link, recorder, `record(${all}, ${samples})`))
}

// Each knock as its ms since the first, its footfall and its side. Two at once are in the middle.
function describe(knocks) {
  return knocks.map(it => `${Math.round(it.ms - knocks[0].ms)} ${footfallOf(it)} ${it.side}`)
}

function footfallOf(knock) { return knock.hertz < 450 ? "heel" : "toe" }

function barOfBoth(start) {
  return [
    `${start} heel middle`, `${start + 300} toe left`, `${start + 400} toe right`,
    `${start + 600} toe middle`, `${start + 900} heel left`, `${start + 1000} toe right`,
  ]
}

// By now the second tap of each scribble has been sent to the speaker, but neither is due.
const untilSecondTapsAreCued = { waitMs: 560 }

test("each tap is heard on its subdivision, in order, as a heel or a toe", async () => {
  const knocks = await listen(linkTo(red, blue), { waitMs: 6400 })
  assert.deepEqual(describe(knocks), [...barOfBoth(0), ...barOfBoth(2400), ...barOfBoth(4800)])

  // The doll's first step comes after a frame and the count-in, and the clocks may differ by 40 ms.
  assert.ok(Math.abs(knocks[0].ms - 316) < 40, `The first knock came at ${knocks[0].ms} ms.`)
})

test("erasing a scribble cuts off its cued tap, and not the other's", async () => {
  const erase = ink => listen(
    linkTo(red, blue),
    untilSecondTapsAreCued,
    { click: `Erase the ${ink} scribble` },
    { waitMs: 2300 },
  )

  assert.deepEqual(
    describe(await erase("red")),
    ["0 heel middle", "400 toe right", "600 toe right", "1000 toe right", "2400 toe right"],
  )
  assert.deepEqual(
    describe(await erase("blue")),
    ["0 heel middle", "300 toe left", "600 toe left", "900 heel left", "2400 heel left"],
  )
})

test("an erase that's undone is heard again, without the tap that was cut off", async () => {
  const knocks = await listen(
    linkTo(red, blue),
    untilSecondTapsAreCued,
    { click: "Erase the red scribble" },
    { click: "Undo" },
    { waitMs: 3400 },
  )

  const firstBar = barOfBoth(0).filter(it => it !== "300 toe left")
  assert.deepEqual(describe(knocks), [...firstBar, ...barOfBoth(2400)])
})

test("a move is heard after the taps that were cued, and the other scribble keeps time", async () => {
  const steps = [untilSecondTapsAreCued, { click: "Earlier" }, { waitMs: 2300 }]
  assert.deepEqual(describe(await listen(linkTo(red, blue), ...steps)), [
    "0 heel middle", "300 toe left", "400 toe right", "600 heel middle", "1000 toe right",
    "2100 heel left", "2400 toe middle",
  ])
})

test("an answer rests after the taps that were cued, and the other scribble keeps time", async () => {
  const steps = [untilSecondTapsAreCued, { click: "Answer" }, { waitMs: 5800 }]
  assert.deepEqual(describe(await listen(linkTo(red, blue), ...steps)), [
    "0 heel middle", "300 toe left", "400 toe right", "600 toe right", "1000 toe right",
    ...barOfBoth(2400),
    "4800 toe right", "5200 toe right", "5400 toe right", "5800 toe right",
  ])
})

test("Stop and Clear cut off every cued tap", async () => {
  for (const click of ["Stop", "Clear"]) {
    const steps = [untilSecondTapsAreCued, { click }, { waitMs: 1000 }]
    assert.deepEqual(describe(await listen(linkTo(red, blue), ...steps)), ["0 heel middle"])
  }
})

test("after the audio device has slept, it skips what it missed and is back in time", async () => {
  // It sleeps from one bar's rest to the next's, while its own clock stands still.
  const steps = [{ waitMs: 1600 }, { sleepMs: 2400 }, { waitMs: 2400 }]
  const knocks = await listen(linkTo(red, blue), ...steps)
  assert.deepEqual(describe(knocks.slice(0, 6)), barOfBoth(0))
  assert.deepEqual(describe(knocks.slice(6)), barOfBoth(0))
  assert.ok(Math.abs(knocks[6].ms - knocks[0].ms - 2400) < 40, `It came at ${knocks[6].ms} ms.`)
})

test("a tap doesn't overtake the one before it when the audio device gets stuck", async () => {
  // A toe and then a heel, 75 ms apart, in a bar of 1200 ms.
  const pair = [[0, 480, 0], [80, 480, 300], [0, 20, 600], [80, 20, 900]]

  // It's stuck while the second bar's pair is being cued, so that one's second tap is missed.
  const steps = [{ waitMs: 1264 }, { stallMs: 176 }, { waitMs: 1700 }]
  const knocks = await listenWithBuffer(4096, linkAt(200, quickPace, [pair]), ...steps)
  assert.deepEqual(knocks.map(footfallOf), ["toe", "heel", "toe", "toe", "heel"])
})

test("the beat is as even on a device whose audio clock jumps 85 ms at a time", async () => {
  const knocks = await listenWithBuffer(4096, linkTo(red, blue), { waitMs: 4000 })
  assert.deepEqual(describe(knocks), [...barOfBoth(0), ...barOfBoth(2400)])
})

test("a toe at the top of the plank is an octave above one at the bottom", async () => {
  const top = blue.map(([x, , ms]) => [x, 20, ms])
  for (const [scribble, hertz] of [[blue, 585], [top, 1175]]) {
    const knocks = await listen(linkTo(scribble), { waitMs: 1500 })
    assert.deepEqual(knocks.map(it => it.hertz), [hertz, hertz, hertz, hertz])
  }
})
