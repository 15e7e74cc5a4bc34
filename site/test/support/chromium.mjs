// What the scripts share: a server for the built site, and a tab in Chromium.
import assert from "node:assert/strict"
import { spawn } from "node:child_process"
import { once } from "node:events"
import { mkdtemp, readFile, rm } from "node:fs/promises"
import { createServer } from "node:http"
import { tmpdir } from "node:os"
import { extname, join } from "node:path"
import { setTimeout as sleep } from "node:timers/promises"

export async function until(what, condition) {
  for (let tries = 0; tries < 600; tries++) {
    if (await condition()) return
    await sleep(50)
  }
  assert.fail(`gave up waiting until ${what}`)
}

const types = {
  ".html": "text/html",
  ".js": "text/javascript",
  ".css": "text/css",
  ".svg": "image/svg+xml",
}

// Serves the site and any `extras` from `folder`, and nothing anywhere else. `missed` lists the
// paths that were asked for and not found.
export async function serveSite(folder, extras = {}) {
  const missed = []
  const server = createServer(async (request, response) => {
    const path = join("/", request.url.split("?")[0])
    const name = path.slice(folder.length) || "index.html"
    const body = path.startsWith(folder)
      && (extras[name] ?? await readFile(join(process.env.SITE, name)).catch(() => null))
    if (!body) missed.push(path)
    response.writeHead(body ? 200 : 404, { "content-type": types[extname(name)] ?? "text/plain" })
    response.end(body || "")
  })
  await once(server.listen(0, "127.0.0.1").unref(), "listening")
  return { url: `http://127.0.0.1:${server.address().port}${folder}`, missed }
}

// Returns a function that makes a call of Chromium's DevTools protocol, over its pipes.
function connect(chromium) {
  const waiting = new Map()
  let unread = ""
  chromium.stdio[4].setEncoding("utf8").on("data", text => {
    const messages = (unread + text).split("\0")
    unread = messages.pop()
    for (const reply of messages.map(each => JSON.parse(each))) waiting.get(reply.id)?.(reply)
  })

  return (method, params, sessionId) => new Promise((resolve, reject) => {
    const id = waiting.size + 1
    waiting.set(id, ({ error, result }) => (error ? reject(Error(error.message)) : resolve(result)))
    chromium.stdio[3].write(JSON.stringify({ id, method, params, sessionId }) + "\0")
  })
}

// Returns a function that runs an expression in the tab, as if a person had asked for it.
async function openTab(call, url, source) {
  const { targetId } = await call("Target.createTarget", { url: "about:blank" })
  const { sessionId } = await call("Target.attachToTarget", { targetId, flatten: true })
  await call("Page.enable", {}, sessionId)
  await call("Page.addScriptToEvaluateOnNewDocument", { source }, sessionId)
  await call("Page.navigate", { url }, sessionId)

  return async expression => {
    const options = { expression, userGesture: true, awaitPromise: true, returnByValue: true }
    const { result, exceptionDetails } = await call("Runtime.evaluate", options, sessionId)
    assert(!exceptionDetails, result.description)
    return result.value
  }
}

// Opens `url` in a new browser, which runs `source` before each page, and gives the tab to `check`.
export async function inChromium(url, source, check) {
  const profile = await mkdtemp(join(tmpdir(), "footsteps-"))
  const flags = ["--headless", "--remote-debugging-pipe", "--disable-background-networking"]

  // Chromium can't have its own sandbox as root.
  if (process.getuid?.() === 0) flags.push("--no-sandbox")

  const chromium = spawn(
    process.env.CHROME_PATH ?? "chromium",
    [...flags, `--user-data-dir=${profile}`],
    { stdio: ["ignore", "ignore", "ignore", "pipe", "pipe"], timeout: 180_000 },
  )
  const closed = once(chromium, "close")
  try {
    await check(await openTab(connect(chromium), url, source))
  } finally {
    chromium.kill()
    await closed
    await rm(profile, { recursive: true, force: true, maxRetries: 10 })
  }
}
