// Serves the built site, and runs code in it in a headless Chromium.
import { spawn } from "node:child_process"
import { once } from "node:events"
import { existsSync, mkdtempSync, readFileSync, rmSync, writeFileSync } from "node:fs"
import { createServer } from "node:http"
import { tmpdir } from "node:os"
import { delimiter, extname, join } from "node:path"
import { after } from "node:test"

const contentTypes = { ".html": "text/html", ".js": "text/javascript", ".css": "text/css" }

// Opens the built site until the script's tests have ended. Without Chromium, it skips the script.
export async function openSiteOrSkip() {
  const chromium = findChromium()
  if (!chromium) {
    writeFileSync(process.env.SKIP_FILE, "Chromium isn't on PATH, and CHROME_PATH wasn't passed on.")
    process.exit(0)
  }

  const site = await openSite(chromium, process.env.SITE)
  after(() => site.close())
  return site
}

function findChromium() {
  const names = ["chromium", "chromium-browser", "google-chrome"]
  const onPath = process.env.PATH.split(delimiter).flatMap(it => names.map(name => join(it, name)))
  return process.env.CHROME_PATH ?? onPath.find(existsSync)
}

async function serve(folder) {
  const server = createServer((request, response) => {
    const { pathname } = new URL(request.url, "http://127.0.0.1")
    const file = join(folder, pathname === "/" ? "index.html" : pathname)
    if (!existsSync(file)) return response.writeHead(404).end()
    response.writeHead(200, { "content-type": contentTypes[extname(file)] ?? "image/svg+xml" })
    response.end(readFileSync(file))
  })

  await once(server.listen(0, "127.0.0.1"), "listening")
  return server
}

// Chromium reads commands from one pipe and answers on another, with a zero byte after each.
function connect(chromium) {
  const waiting = new Map()
  let lastId = 0, unread = ""
  chromium.stdio[4].setEncoding("utf8").on("data", text => {
    const messages = (unread + text).split("\0")
    unread = messages.pop()
    for (const { id, result, error } of messages.map(it => JSON.parse(it))) {
      if (error) waiting.get(id).reject(new Error(error.message))
      else waiting.get(id)?.resolve(result)
    }
  })

  chromium.on("exit", () => waiting.forEach(it => it.reject(new Error("Chromium has ended."))))
  return (method, params = {}, sessionId) => new Promise((resolve, reject) => {
    waiting.set(++lastId, { resolve, reject })
    chromium.stdio[3].write(JSON.stringify({ id: lastId, method, params, sessionId }) + "\0")
  })
}

async function openSite(program, folder) {
  const server = await serve(folder)
  const profile = mkdtempSync(join(tmpdir(), "jig-"))
  const flags = ["--headless", "--remote-debugging-pipe", "--disable-background-networking"]
  flags.push(`--user-data-dir=${profile}`)

  // Chromium can't have its sandbox as root. It only ever loads this site.
  if (process.getuid?.() === 0) flags.push("--no-sandbox")
  const chromium = spawn(program, flags, { stdio: ["ignore", "ignore", "ignore", "pipe", "pipe"] })
  const ended = once(chromium, "exit")
  const send = connect(chromium)

  return {
    // Opens `address` as a new visitor, and gives the value of `expression` there. `prelude` runs
    // before any of the page's own code.
    async evaluate(address, prelude, expression) {
      const { browserContextId } = await send("Target.createBrowserContext")
      const { targetId } =
        await send("Target.createTarget", { url: "about:blank", browserContextId })
      const { sessionId } = await send("Target.attachToTarget", { targetId, flatten: true })
      const tab = (method, params) => send(method, params, sessionId)
      await tab("Page.enable")
      await tab("Page.addScriptToEvaluateOnNewDocument", { source: prelude })
      await tab("Page.navigate", { url: `http://127.0.0.1:${server.address().port}${address}` })
      const { result, exceptionDetails } =
        await tab("Runtime.evaluate", { expression, awaitPromise: true, returnByValue: true })
      await send("Target.disposeBrowserContext", { browserContextId })
      if (exceptionDetails) throw new Error(exceptionDetails.exception.description)
      return result.value
    },

    async close() {
      await send("Browser.close").catch(() => {})
      await ended
      server.close()
      rmSync(profile, { recursive: true, force: true, maxRetries: 10 })
    },
  }
}
