// Runs in the page, before the page's own code. It gives the page an audio context that renders
// into memory, and drives the page's frames and clock from that rendering. So the sound is made by
// the browser's own Web Audio, and comes out the same however busy the machine is.
{
  const sampleRate = 48_000
  const frameMs = 16

  // The page has been open for an hour, so its clock is far from the audio clock.
  let nowMs = 3_600_000
  performance.now = () => nowMs

  const frameCallbacks = new Map()
  let lastCallback = 0
  window.cancelAnimationFrame = id => frameCallbacks.delete(id)
  window.requestAnimationFrame = callback => {
    frameCallbacks.set(++lastCallback, callback)
    return lastCallback
  }

  function settle() {
    const { port1, port2 } = new MessageChannel()
    port2.postMessage(null)
    return new Promise(resolve => port1.onmessage = resolve)
  }

  async function runFrame() {
    nowMs += frameMs
    const callbacks = [...frameCallbacks.values()]
    frameCallbacks.clear()
    for (const callback of callbacks) callback(nowMs)
    await settle()
  }

  async function findButton(label) {
    for (let tries = 0; tries < 3000; tries++) {
      const button = [...document.querySelectorAll("button:enabled")]
        .find(it => (it.ariaLabel ?? it.textContent.trim()) === label)
      if (button) return button
      await new Promise(resolve => setTimeout(resolve, 10))
    }

    throw new Error(`There's no button called "${label}".`)
  }

  function base64(samples) {
    return btoa(Array.from(new Uint8Array(samples.buffer), it => String.fromCharCode(it)).join(""))
  }

  // A step is { click: label }, { waitMs }, { sleepMs } or { stallMs }. The last two are waits during
  // which the audio device is asleep, or stuck while it says that it's running. Its clock advances a
  // buffer at a time. Gives each channel, in base64.
  window.record = async (steps, bufferSamples) => {
    const bufferSeconds = bufferSamples / sampleRate
    const framesIn = ms => Math.round((ms ?? 0) / frameMs)
    const frames = steps.reduce((total, step) => total + framesIn(step.waitMs), 0)
    const length = (frames + 1) * frameMs * sampleRate / 1000
    const context = new OfflineAudioContext(2, length, sampleRate)
    const renderOn = context.resume.bind(context)
    let seconds = 0, state = "suspended", rendering
    Object.defineProperties(context, {
      state: { get: () => state },
      baseLatency: { value: bufferSeconds },
      currentTime: { get: () => Math.floor(seconds / bufferSeconds) * bufferSeconds },
      resume: { value: async () => { state = "running" } },
    })
    window.AudioContext = function () { return context }

    async function renderFrame() {
      seconds += frameMs / 1000

      // A suspension is rounded up to the next block of samples, so this aims just short of one.
      const reached = context.suspend(seconds - 0.5 / sampleRate)
      if (rendering) renderOn()
      else rendering = context.startRendering()
      await reached
    }

    for (const { click, waitMs, sleepMs, stallMs } of steps) {
      if (click) (await findButton(click)).click()
      await settle()
      for (let i = 0; i < framesIn(waitMs); i++) await renderFrame().then(runFrame)
      for (let i = 0; i < framesIn(stallMs); i++) await runFrame()
      if (sleepMs) {
        state = "suspended"
        for (let i = 0; i < framesIn(sleepMs); i++) await runFrame()
        state = "running"
      }
    }

    renderOn()
    const sound = await rendering
    return { sampleRate, channels: [0, 1].map(it => base64(sound.getChannelData(it))) }
  }
}
