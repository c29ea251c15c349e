// Serves the built site on the loopback address, and opens it in Chromium.
import { spawn, spawnSync } from "node:child_process"
import { once } from "node:events"
import { mkdtemp, readFile, rm } from "node:fs/promises"
import { createServer } from "node:http"
import { tmpdir } from "node:os"
import { extname, join } from "node:path"
import { after } from "node:test"

const types = { ".html": "text/html", ".js": "text/javascript", ".css": "text/css" }

function findChromium() {
  const { CHROME, CHROME_PATH } = process.env
  const found = [CHROME, CHROME_PATH, "chromium", "chromium-browser", "google-chrome"]
    .find(name => name && !spawnSync(name, ["--version"]).error)
  if (!found) throw new Error("This needs Chromium, on PATH or in CHROME_PATH.")
  return found
}

async function serve(site) {
  const server = createServer(async (request, response) => {
    const { pathname } = new URL(request.url, "file:")
    const body = await readFile(join(site, pathname)).catch(() => null)
    const type = types[extname(pathname)] ?? "application/octet-stream"
    response.writeHead(body ? 200 : 404, { "content-type": type }).end(body)
  })
  await once(server.listen(0, "127.0.0.1"), "listening")
  return server.unref()
}

// Returns a function that makes one call of the DevTools protocol.
function connect(input, output) {
  const waiting = []
  let unread = ""
  output.setEncoding("utf8").on("data", text => {
    const messages = (unread + text).split("\0")
    unread = messages.pop()
    for (const reply of messages.map(message => JSON.parse(message))) waiting[reply.id]?.(reply)
  })

  return async (method, params, sessionId) => {
    input.write(JSON.stringify({ id: waiting.length, method, params, sessionId }) + "\0")
    const { error, result } = await new Promise(resolve => waiting.push(resolve))
    if (error) throw new Error(`${method}: ${error.message}`)
    return result
  }
}

// `support` names the files in this folder that each tab runs, in order, before the page's own
// script. Chromium is closed after the last test.
export async function startChromium(...support) {
  const scripts = await Promise.all(support.map(name => readFile(new URL(name, import.meta.url), "utf8")))
  const server = await serve(process.env.SITE)
  const profile = await mkdtemp(join(tmpdir(), "cake-"))
  const flags = ["--headless", "--remote-debugging-pipe", "--disable-background-networking"]

  // As with Stet's own page tests, it's for whoever runs this to ask for that.
  if (process.env.STET_NO_BROWSER_SANDBOX === "1") flags.push("--no-sandbox")
  const child = spawn(findChromium(), [...flags, `--user-data-dir=${profile}`], {
    stdio: ["ignore", "ignore", "ignore", "pipe", "pipe"],
  })
  const send = connect(child.stdio[3], child.stdio[4])
  after(async () => {
    send("Browser.close")
    await once(child, "close")
    await rm(profile, { recursive: true, force: true, maxRetries: 10 })
  })

  // Opens the page in a new tab, with `party` as the saved cake, or else as on a first visit. The
  // script `setup` runs after the support files.
  async function open({ party, setup = "" } = {}) {
    const store = party ? `localStorage.party = ${JSON.stringify(JSON.stringify(party))}` : ""
    const source = ["localStorage.clear()", store, ...scripts, setup].join(";\n")
    const { targetId } = await send("Target.createTarget", { url: "about:blank" })
    const { sessionId } = await send("Target.attachToTarget", { targetId, flatten: true })
    const call = (method, params) => send(method, params, sessionId)
    await call("Page.enable")
    await call("Page.addScriptToEvaluateOnNewDocument", { source })
    await call("Page.navigate", { url: `http://127.0.0.1:${server.address().port}/index.html` })

    return {
      call,
      close: () => send("Target.closeTarget", { targetId }),
      resize: (width, height) =>
        call("Emulation.setDeviceMetricsOverride", { width, height, deviceScaleFactor: 1, mobile: false }),

      // Runs the function `steps` in the page, and returns its result.
      async run(steps, ...args) {
        const { result, exceptionDetails } = await call("Runtime.evaluate", {
          expression: `(${steps})(...${JSON.stringify(args)})`,
          awaitPromise: true,
          returnByValue: true,
        })
        if (exceptionDetails) throw new Error(exceptionDetails.exception.description)
        return result.value
      },
    }
  }

  return {
    open,

    // Runs the function `steps` in a tab of its own, which is opened with `options`.
    async run(options, steps, ...args) {
      const tab = await open(options)
      return tab.run(steps, ...args).finally(tab.close)
    },
  }
}
