#!/usr/bin/env node
// Draws on the built page when it's too busy to hear each of the pointer's reports by itself. The
// browser then sends one move, which holds all the reports since the last.
import assert from "node:assert/strict"
import { test } from "node:test"
import { openSiteOrSkip } from "./support/chromium.mjs"

const site = await openSiteOrSkip()

// This runs in the page. Each scribble is a list of moves, and each move is a list of reports, as
// [x, y, ms]. It draws each on a bare plank, and gives its card and what was saved.
async function drawEach(scribbles) {
  const pause = () => new Promise(resolve => setTimeout(resolve, 10))
  while (!document.querySelector("#plank")) await pause()
  const plank = document.querySelector("#plank"), results = []
  for (const moves of scribbles) {
    const box = plank.getBoundingClientRect(), scale = box.width / 800
    const eventAt = (type, [x, y, ms], coalescedEvents = []) => {
      const [clientX, clientY] = [box.x + x * scale, box.y + y * scale]
      const event = new PointerEvent(type, { bubbles: true, clientX, clientY, coalescedEvents })
      return Object.defineProperty(event, "timeStamp", { value: ms })
    }

    plank.dispatchEvent(eventAt("pointerdown", moves[0][0]))
    for (const reports of moves) {
      const held = reports.map(it => eventAt("pointermove", it))
      plank.dispatchEvent(eventAt("pointermove", reports.at(-1), held))
    }

    plank.dispatchEvent(eventAt("pointerup", moves.at(-1).at(-1)))
    await pause()
    const card = [...document.querySelectorAll(".score h2, .count")].map(it => it.textContent)
    results.push({ card: card.join(", "), saved: JSON.parse(localStorage.getItem("plank")) })
    for (const cross of document.querySelectorAll(".score header button")) cross.click()
    await pause()
  }

  return results
}

function draw(...scribbles) {
  return site.evaluate("/", "", `(${drawEach})(${JSON.stringify(scribbles)})`)
}

// What a pointer reports this many times a second, as it makes each stroke of [dx, dy, ms] from
// (100, 300), slowing into the corners.
function reportsOf(strokes, rate) {
  const reports = []
  let [x, y, startMs] = [100, 300, 0]
  for (const [dx, dy, ms] of strokes) {
    for (let now; (now = reports.length * 1000 / rate) <= startMs + ms;) {
      const share = (1 - Math.cos(Math.PI * (now - startMs) / ms)) / 2
      reports.push([Math.round(x + dx * share), Math.round(y + dy * share), Math.round(now)])
    }

    [x, y, startMs] = [x + dx, y + dy, startMs + ms]
  }

  return reports
}

// The moves that a page gets, if its frames take each of these times in turn.
function inFrames(reports, ...framesMs) {
  const moves = []
  for (let frame = 0, from = 0; from <= reports.at(-1)[2]; frame++) {
    const to = from + framesMs[frame % framesMs.length]
    moves.push(reports.filter(([, , ms]) => from <= ms && ms < to))
    from = to
  }

  return moves.filter(it => it.length > 0)
}

function shading(count, height, ms) {
  return Array.from({ length: count }, (_, i) => [12, i % 2 ? height : -height, ms])
}

test("even shading is in twos with every tap, however few moves the page gets", async () => {
  const reports = reportsOf(shading(17, 150, 100), 120)
  const frames = [[17], [55], [33, 83, 50], [150, 33], [2000]]
  const drawn = await draw(...frames.map(it => inFrames(reports, ...it)))
  assert.deepEqual(drawn.map(it => it.card), frames.map(() => "In twos, 16 taps"))
})

// The same numbers every time, from `low` to `high`.
let seed = 1
function between(low, high) {
  seed = seed * 48_271 % 2_147_483_647
  return low + seed % (high - low + 1)
}

// It turns back at least once, and may rest, tremble or leave the plank.
function anyReports(rate) {
  const strokes = shading(2, 80, 200)
  for (let i = between(0, 12); i > 0; i--) {
    const reach = [0, 30, 200][between(0, 2)]
    strokes.push([between(-reach, reach), between(-reach, reach), between(40, 600)])
  }

  const tremor = between(0, 2), shaken = it => it + between(-tremor, tremor)
  return reportsOf(strokes, rate).map(([x, y, ms]) => [shaken(x), shaken(y), ms])
}

test("any scribble is saved just the same, however its reports are shared among moves", async () => {
  for (const rate of [60, 120, 240, 1000]) {
    const scribbles = Array.from({ length: 8 }, () => anyReports(rate))
    const idle = await draw(...scribbles.map(it => inFrames(it, 1)))
    const busy = await draw(...scribbles.map(it => inFrames(it, between(17, 80), between(17, 400))))
    assert.deepEqual(busy, idle)
  }
})

test("a mouse that reports 1,000 times a second makes a link under twice as long as 60 do", async () => {
  const scribbles = Array.from({ length: 16 }, () => inFrames(anyReports(1000), 1000 / 60))
  scribbles.push(inFrames(reportsOf(shading(57, 250, 200), 1000), 1000 / 60))
  const quick = await draw(...scribbles)
  const ordinary = await draw(...scribbles.map(moves => moves.map(reports => reports.slice(-1))))
  quick.forEach((it, i) => assert.ok(it.saved.length < 2 * ordinary[i].saved.length, `Scribble ${i}`))
})
