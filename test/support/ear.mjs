// Picks out the knocks in a recording. It knows nothing of how the page made them.

// Gives each knock's time in ms, its strongest tone in hertz, and the side that it's on.
export function knocksIn({ sampleRate, channels }) {
  const [left, right] = channels.map(samplesOf)
  const both = left.map((sample, i) => sample + right[i])
  const samplesIn = ms => ms * sampleRate / 1000
  return startsIn(both, samplesIn(30)).map(at => ({
    ms: at * 1000 / sampleRate,
    hertz: strongestTone(both.subarray(at, at + samplesIn(60)), sampleRate),
    side: sideOf(...[left, right].map(it => energy(it.subarray(at, at + samplesIn(5))))),
  }))
}

function samplesOf(base64) {
  return new Float32Array(Uint8Array.from(Buffer.from(base64, "base64")).buffer)
}

// A knock begins with a click, which is much sharper than anything that's still ringing.
function startsIn(samples, memory) {
  const sharpness =
    samples.map((it, i) => i < 2 ? 0 : Math.abs(it - 2 * samples[i - 1] + samples[i - 2]))
  const starts = []
  for (let at = memory; at < samples.length; at++) {
    if (sharpness[at] < 0.01) continue
    if (sharpness[at] > 3 * Math.max(...sharpness.subarray(at - memory, at - 24))) {
      starts.push(at)
      at += memory
    }
  }

  return starts
}

function strongestTone(samples, sampleRate) {
  let strongest = { hertz: 0, strength: 0 }
  for (let hertz = 50; hertz < 2000; hertz += 5) {
    let sine = 0, cosine = 0
    samples.forEach((sample, i) => {
      sine += sample * Math.sin(2 * Math.PI * hertz * i / sampleRate)
      cosine += sample * Math.cos(2 * Math.PI * hertz * i / sampleRate)
    })

    const strength = Math.hypot(sine, cosine)
    if (strength > strongest.strength) strongest = { hertz, strength }
  }

  return strongest.hertz
}

function energy(samples) { return samples.reduce((total, it) => total + it * it, 0) }

function sideOf(left, right) {
  if (left > 2 * right) return "left"
  return right > 2 * left ? "right" : "middle"
}
