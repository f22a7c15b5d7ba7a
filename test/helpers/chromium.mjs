// Works the built page in a Chromium that keeps its profile, so that it can be killed and started again.
import { spawn } from "node:child_process";
import { once } from "node:events";
import { readFile } from "node:fs/promises";
import { createServer } from "node:http";
import { extname, join } from "node:path";
import { setTimeout as sleep } from "node:timers/promises";

const types = { ".html": "text/html", ".js": "text/javascript", ".css": "text/css" };

export async function serve(folder, port = 0) {
  const server = createServer(async (request, response) => {
    const path = request.url === "/" ? "/index.html" : request.url;
    const body = await readFile(join(folder, path)).catch(() => null);
    response.writeHead(body ? 200 : 404, { "content-type": types[extname(path)] ?? "text/plain" });
    response.end(body);
  });
  await once(server.listen(port, "127.0.0.1").unref(), "listening");
  return `http://127.0.0.1:${server.address().port}/`;
}

export class Chromium {
  #process;
  #ended;
  #session;
  #replies = new Map();
  #lastId = 0;

  constructor(profile, address) {
    this.profile = profile;
    this.address = address;
  }

  async start() {
    const flags = ["--headless", "--no-sandbox", "--remote-debugging-pipe", "--window-size=1400,1000"];
    this.#process = spawn(
      process.env.CHROME_PATH ?? process.env.CHROME ?? "chromium",
      [...flags, `--user-data-dir=${this.profile}`],
      { detached: true, stdio: ["ignore", "ignore", "ignore", "pipe", "pipe"] },
    );
    this.#ended = once(this.#process, "close");
    let unread = "";
    this.#process.stdio[4].setEncoding("utf8").on("error", () => {}).on("data", (text) => {
      const messages = (unread + text).split("\0");
      unread = messages.pop();
      for (const message of messages.map((it) => JSON.parse(it))) this.#replies.get(message.id)?.(message);
    });

    this.#session = undefined;
    const { targetId } = await this.send("Target.createTarget", { url: this.address });
    this.#session = (await this.send("Target.attachToTarget", { targetId, flatten: true })).sessionId;
    await this.waitFor("#total");
  }

  async quit() {
    this.#session = undefined;
    this.send("Browser.close");
    await this.#ended;
  }

  // It was started as a process group of its own, so this kills all of its processes and no others.
  async kill() {
    if (this.#process.exitCode === null && !this.#process.signalCode) process.kill(-this.#process.pid, "SIGKILL");
    await this.#ended;
  }

  async send(method, params = {}) {
    const id = ++this.#lastId;
    const reply = new Promise((resolve) => this.#replies.set(id, resolve));
    this.#process.stdio[3].write(JSON.stringify({ id, method, params, sessionId: this.#session }) + "\0");
    const { result, error } = await reply;
    if (error) throw new Error(`${method}: ${error.message}`);
    return result;
  }

  // Calls a function in the page.
  async run(code, ...values) {
    const { result, exceptionDetails } = await this.send("Runtime.evaluate", {
      expression: `(${code})(...${JSON.stringify(values)})`,
      awaitPromise: true,
      returnByValue: true,
    });
    if (exceptionDetails) throw new Error(exceptionDetails.exception.description);
    return result.value;
  }

  // Gives the middle of the first element that matches, and whose label or text begins with `name`.
  async waitFor(selector, name = "") {
    for (let tries = 0; tries < 600; tries++) {
      const middle = await this.run((selector, name) => {
        const found = [...document.querySelectorAll(selector)].find((it) =>
          it.checkVisibility() && (it.ariaLabel ?? (it.labels?.[0] ?? it).textContent).trim().startsWith(name));
        found?.scrollIntoView({ block: "center" });
        const box = found?.getBoundingClientRect();
        return box && { x: box.x + box.width / 2, y: box.y + box.height / 2 };
      }, selector, name).catch(() => null);
      if (middle) return middle;
      await sleep(100);
    }

    throw new Error(`The page doesn't show ${selector} ${name}.`);
  }

  // The pause keeps two clicks from counting as a double click.
  async click(selector, name) {
    await this.waitFor(selector, name);
    await sleep(600);
    const middle = await this.waitFor(selector, name);
    for (const type of ["mousePressed", "mouseReleased"]) {
      await this.send("Input.dispatchMouseEvent", { type, ...middle, button: "left", clickCount: 1 });
    }
  }

  async type(label, text) {
    await this.click("input, textarea", label);
    await this.run(() => document.activeElement.select());
    for (const letter of text) await this.send("Input.insertText", { text: letter });
  }

  async pressEnter() {
    for (const type of ["keyDown", "keyUp"]) {
      await this.send("Input.dispatchKeyEvent", { type, key: "Enter", windowsVirtualKeyCode: 13, text: "\r" });
    }
  }

  async chooseFile(path) {
    const { result } = await this.send("Runtime.evaluate", { expression: `document.querySelector("[type=file]")` });
    await this.send("DOM.setFileInputFiles", { objectId: result.objectId, files: [path] });
  }
}
