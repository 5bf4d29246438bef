// Opens the built site in Chromium, and drives it through the DevTools pipe.
import { spawn, spawnSync } from "node:child_process"
import { once } from "node:events"
import { mkdtemp, readFile, rm } from "node:fs/promises"
import { createServer } from "node:http"
import { tmpdir } from "node:os"
import { extname, join } from "node:path"

const contentTypes = { ".html": "text/html", ".js": "text/javascript", ".css": "text/css" }
const longestRunMs = 300_000

// Calls `work` with a function that opens the page afresh, and one that kills the browser and starts
// it again. It tidies up however that ends.
export async function withSite(folder, work) {
  const server = await serve(folder)
  const url = `http://127.0.0.1:${server.address().port}/`
  const profile = await mkdtemp(join(tmpdir(), "island-hum-"))
  let browser = start(profile)
  async function crash() {
    await browser.kill()
    browser = start(profile)
  }

  try {
    await work((...setups) => openPage(browser.send, url, setups), crash)
  } finally {
    await browser.stop()
    server.close()
    await rm(profile, { recursive: true, force: true, maxRetries: 10 })
  }
}

function start(profile) {
  const chromium = launch(profile)
  const exited = once(chromium, "exit")
  return {
    send: connect(chromium, exited),
    async stop() {
      chromium.kill()
      await exited
    },

    // This takes its whole process group, since a helper that was left could still save things.
    async kill() {
      process.kill(-chromium.pid, "SIGKILL")
      await exited
    },
  }
}

async function serve(folder) {
  const server = createServer(async (request, response) => {
    const path = new URL(request.url, "http://127.0.0.1").pathname.replace(/\/$/, "/index.html")
    const body = await readFile(join(folder, path)).catch(() => null)
    const type = contentTypes[extname(path)] ?? "text/plain"
    response.writeHead(body ? 200 : 404, { "content-type": type }).end(body)
  })
  await once(server.listen(0, "127.0.0.1"), "listening")
  return server
}

// This finds Chromium, and decides about its sandbox, by the same settings as `stet test`.
function launch(profile) {
  const { CHROME, CHROME_PATH, STET_NO_BROWSER_SANDBOX } = process.env
  const program = [CHROME, CHROME_PATH, "chromium", "chromium-browser", "google-chrome"]
    .find(name => name && spawnSync(name, ["--version"]).status === 0)
  if (!program) throw new Error("Chromium isn't on PATH, or at CHROME or CHROME_PATH")

  const flags = [
    "--headless",
    "--remote-debugging-pipe",
    "--disable-background-networking",
    "--mute-audio",
    "--autoplay-policy=document-user-activation-required",
    `--user-data-dir=${profile}`,
  ]
  if (STET_NO_BROWSER_SANDBOX === "1") flags.push("--no-sandbox")
  const stdio = ["ignore", "ignore", "ignore", "pipe", "pipe"]
  return spawn(program, flags, { stdio, detached: true, timeout: longestRunMs })
}

// Each message is JSON, and ends with a zero byte.
function connect(chromium, exited) {
  const [requests, replies] = chromium.stdio.slice(3)
  const waiting = []
  let unread = ""
  replies.setEncoding("utf8").on("data", text => {
    const messages = (unread + text).split("\0")
    unread = messages.pop()
    for (const reply of messages.map(message => JSON.parse(message))) waiting[reply.id]?.(reply)
  })

  // A broken pipe means that Chromium has gone, which is reported below.
  for (const pipe of [requests, replies]) pipe.on("error", () => {})
  const gone = exited.then(() => ({ error: { message: "Chromium has exited" } }))

  return async (method, params, sessionId) => {
    const id = waiting.length
    const answered = new Promise(resolve => waiting.push(resolve))
    requests.write(JSON.stringify({ id, method, params, sessionId }) + "\0")
    const { result, error } = await Promise.race([answered, gone])
    if (error) throw new Error(`${method}: ${error.message}`)
    return result
  }
}

// Each setup is a function that runs in the page, before the page's own script does.
async function openPage(send, url, setups) {
  const { targetId } = await send("Target.createTarget", { url: "about:blank" })
  const { sessionId } = await send("Target.attachToTarget", { targetId, flatten: true })
  await send("Page.enable", {}, sessionId)
  for (const setup of setups) {
    await send("Page.addScriptToEvaluateOnNewDocument", { source: `(${setup})()` }, sessionId)
  }

  await send("Page.navigate", { url }, sessionId)
  return {
    close: () => send("Target.closeTarget", { targetId }),

    async press(key) {
      for (const type of ["keyDown", "keyUp"]) {
        await send("Input.dispatchKeyEvent", { type, key }, sessionId)
      }
    },

    // The type is "mousePressed", "mouseMoved" or "mouseReleased".
    mouse: (type, { x, y }) =>
      send("Input.dispatchMouseEvent", { type, x, y, button: "left", clickCount: 1 }, sessionId),

    // Calls a function in the page. The browser allows sound only after a `userGesture`.
    async run(code, argument, { userGesture = false } = {}) {
      const expression = `(${code})(${JSON.stringify(argument)})`
      const params = { expression, userGesture, awaitPromise: true, returnByValue: true }
      const { result, exceptionDetails } = await send("Runtime.evaluate", params, sessionId)
      if (exceptionDetails) throw new Error(result.description)
      return result.value
    },
  }
}
