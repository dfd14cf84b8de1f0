// Drives the built site in Chromium, for what a page test can't do, such as making a PDF.
import { spawn, spawnSync } from "node:child_process"
import { once } from "node:events"
import fs from "node:fs"
import http from "node:http"
import os from "node:os"
import path from "node:path"
import { setTimeout as sleep } from "node:timers/promises"

// Calls `work` with a function that opens the page in a tab that has nothing stored.
export async function withChromium(work) {
  const server = http.createServer(serve).listen(0, "127.0.0.1")
  await once(server, "listening")
  const profile = fs.mkdtempSync(path.join(os.tmpdir(), "cast-days-"))
  const flags = ["--headless", "--remote-debugging-pipe", `--user-data-dir=${profile}`]

  // Chromium won't start its sandbox as root.
  if (process.getuid() === 0) flags.push("--no-sandbox")
  const chromium = spawn(findChromium(), flags, { stdio: ["ignore", "ignore", "ignore", "pipe", "pipe"] })
  const send = connect(chromium.stdio[3], chromium.stdio[4])
  try {
    await work(() => openTab(send, `http://127.0.0.1:${server.address().port}/`))
  } finally {
    send("Browser.close")
    await once(chromium, "exit")
    server.close()
    fs.rmSync(profile, { recursive: true, maxRetries: 10 })
  }
}

function findChromium() {
  const names = [process.env.CHROME_PATH, process.env.CHROME, "chromium", "chromium-browser", "google-chrome"]
  const found = names.find(name => name && spawnSync(name, ["--version"]).status === 0)
  if (!found) throw Error("Chromium isn't on PATH or in CHROME_PATH.")
  return found
}

function serve(request, response) {
  const file = path.join(process.env.SITE, request.url === "/" ? "index.html" : request.url)
  if (!fs.existsSync(file)) return response.writeHead(404).end()
  response.setHeader("content-type", file.endsWith(".js") ? "text/javascript" : "text/html")
  response.end(fs.readFileSync(file))
}

// The DevTools protocol ends each message with a zero byte.
function connect(requests, replies) {
  const waiting = []
  let unread = ""
  replies.setEncoding("utf8").on("data", text => {
    const messages = (unread + text).split("\0")
    unread = messages.pop()
    for (const message of messages.map(it => JSON.parse(it))) waiting[message.id]?.(message)
  })

  return (method, params, sessionId) => new Promise((resolve, reject) => {
    const settle = ({ result, error }) => error ? reject(Error(`${method}: ${error.message}`)) : resolve(result)
    requests.write(JSON.stringify({ id: waiting.push(settle) - 1, method, params, sessionId }) + "\0")
  })
}

async function openTab(sendToBrowser, url) {
  const { browserContextId } = await sendToBrowser("Target.createBrowserContext")
  const { targetId } = await sendToBrowser("Target.createTarget", { url: "about:blank", browserContextId })
  const { sessionId } = await sendToBrowser("Target.attachToTarget", { targetId, flatten: true })
  const send = (method, params) => sendToBrowser(method, params, sessionId)

  // Runs a function in the page.
  async function run(code, ...values) {
    const expression = `(${code})(...${JSON.stringify(values)})`
    const reply = await send("Runtime.evaluate", { expression, awaitPromise: true, returnByValue: true })
    if (reply.exceptionDetails) throw Error(reply.exceptionDetails.exception.description)
    return reply.result.value
  }

  async function until(condition, ...values) {
    for (let tries = 0; tries < 1200; tries++) {
      // A page that's being replaced can't answer.
      if (await run(condition, ...values).catch(() => false)) return
      await sleep(50)
    }

    throw Error(`This never became true: ${condition}`)
  }

  async function reload() {
    await run(() => { window.isOld = true })
    await send("Page.navigate", { url })
    await until(() => !window.isOld && document.querySelector("#board") !== null)
  }

  await reload()
  return {
    send,
    run,
    until,
    reload,
    close: () => sendToBrowser("Target.disposeBrowserContext", { browserContextId }),
  }
}
