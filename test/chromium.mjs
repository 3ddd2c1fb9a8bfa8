// Serves the built site on the loopback address, and drives a tab of Chromium. It's for what a
// page test can't do, such as going to another site or changing the browser's font size.
import { spawn } from "node:child_process";
import { mkdtempSync, readFile, rmSync } from "node:fs";
import { createServer } from "node:http";
import { tmpdir } from "node:os";
import { join, normalize } from "node:path";
import { setTimeout as sleep } from "node:timers/promises";

function serve(request, response) {
  const path = normalize(new URL(request.url, "http://site").pathname);
  readFile(join(process.env.SITE, path === "/" ? "index.html" : path), (error, body) => {
    response.setHeader("content-type", path.endsWith(".js") ? "text/javascript" : "text/html");
    response.end(error ? "<p>Another page</p>" : body);
  });
}

// Returns a function that sends the browser a command, and waits for its answer.
function connect(browser) {
  const waiting = new Map();
  let count = 0, unread = "";
  browser.stdio[4].setEncoding("utf8").on("data", text => {
    const messages = (unread + text).split("\0");
    unread = messages.pop();
    for (const message of messages.map(JSON.parse)) waiting.get(message.id)?.(message);
  });

  return async (method, params = {}, sessionId) => {
    const id = ++count;
    browser.stdio[3].write(JSON.stringify({ id, method, params, sessionId }) + "\0");
    const { error, result } = await new Promise(resolve => waiting.set(id, resolve));
    waiting.delete(id);
    if (error) throw new Error(`${method}: ${error.message}`);
    return result;
  };
}

class Tab {
  constructor(browser, port, sessionId) {
    Object.assign(this, { browser, port, sessionId });
    this.home = `http://127.0.0.1:${port}/`;
    this.neighbor = `http://127.0.0.1:${port}/neighbor`;
    this.elsewhere = `http://localhost:${port}/elsewhere`;
  }

  static async attach(browser, port, targetId) {
    const { sessionId } = await browser("Target.attachToTarget", { targetId, flatten: true });
    return new Tab(browser, port, sessionId);
  }

  send(method, params) { return this.browser(method, params, this.sessionId); }

  // Opens the game in a new tab, with a copy of this one's storage, as "Duplicate tab" does.
  async copy() {
    const tabs = async () => (await this.browser("Target.getTargets")).targetInfos
      .filter(it => it.type === "page").map(it => it.targetId);
    const before = await tabs();
    await this.send("Runtime.evaluate", { expression: "void open('/')", userGesture: true });
    const opened = (await tabs()).find(id => !before.includes(id));
    const copy = await Tab.attach(this.browser, this.port, opened);
    await copy.shows("Start cooking");
    return copy;
  }

  close() { return this.send("Page.close"); }

  // Calls a function in the page. It can use its arguments, and nothing else from this script.
  async run(code, ...values) {
    const expression = `(${code})(...${JSON.stringify(values)})`;
    const { result, exceptionDetails } =
      await this.send("Runtime.evaluate", { expression, awaitPromise: true, returnByValue: true });
    if (exceptionDetails) throw new Error(result.description);
    return result.value;
  }

  // A page that's between two addresses can't answer, so it's asked again.
  async until(code, ...values) {
    for (const end = Date.now() + 60_000; Date.now() < end; await sleep(20)) {
      if (await this.run(code, ...values).catch(() => false)) return;
    }

    throw new Error(`never true of ${JSON.stringify(values)}: ${code}`);
  }

  shows(text) { return this.until(text => document.body.innerText.includes(text), text); }

  // Sends a command that leads to another page, or to a reload, and waits for that page.
  async #leave(method, params) {
    const origin = await this.run(() => performance.timeOrigin);
    await this.send(method, params);
    const hasArrived = old => performance.timeOrigin !== old && !!document.querySelector("p");
    await this.until(hasArrived, origin);
  }

  visit(url) { return this.#leave("Page.navigate", { url }); }

  reload() { return this.#leave("Page.reload"); }

  // Goes this many pages forward in the tab's history, or back if it's negative.
  async go(pages) {
    const { currentIndex, entries } = await this.send("Page.getNavigationHistory");
    await this.#leave("Page.navigateToHistoryEntry", { entryId: entries[currentIndex + pages].id });
  }

  resize(width, height) {
    const metrics = { width, height, deviceScaleFactor: 1, mobile: false };
    return this.send("Emulation.setDeviceMetricsOverride", metrics);
  }

  // This is the browser's own setting, which is 16 unless it's been changed.
  setFontSize(standard) { return this.send("Page.setFontSizes", { fontSizes: { standard } }); }

  // From the next page on, each frame takes the game on by a quarter of a second, its most.
  async hurry() {
    const source = `{
      const request = requestAnimationFrame;
      window.requestAnimationFrame = draw => request(time => draw(window.pausedAt ?? time * 20));
    }`;

    await this.send("Page.enable");
    await this.send("Page.addScriptToEvaluateOnNewDocument", { source });
  }

  // Stops a hurried page's clock, at the first frame that shows this text.
  pauseAt(text) {
    return this.run(async text => {
      for (let frame = 0; frame < 2000; frame++) {
        const time = await new Promise(requestAnimationFrame);
        if (document.body.innerText.includes(text)) return window.pausedAt = time;
      }

      throw new Error(`"${text}" never showed`);
    }, text);
  }

  buttons() {
    return this.run(() => [...document.querySelectorAll(".dock button")].map(it => it.innerText));
  }

  // A button is ignored just after it appears, so this presses it until it has gone.
  click(name) {
    return this.until(name => {
      const button = [...document.querySelectorAll("button")].find(it => it.innerText === name);
      button?.click();
      return button === undefined;
    }, name);
  }

  // Moves the slider up from its resting place, until it reads this guess.
  async slideTo(guess) {
    await this.shows("slide to guess");
    await this.run(async reading => {
      const slider = document.querySelector("[type=range]");
      while (slider.ariaValueText !== reading) {
        if (slider.value === slider.max) throw new Error(`the scale has no ${reading}`);
        slider.stepUp();
        slider.dispatchEvent(new Event("input", { bubbles: true }));

        // This lets the page draw the new reading.
        await null;
      }
    }, `${guess.toLocaleString("en-US")} strands`);
  }

  // Takes up all the room that's left in the tab's storage, or gives it back.
  setStorageFull(isFull) {
    return this.run(isFull => {
      for (const key of Object.keys(sessionStorage)) {
        if (key.startsWith("filler")) sessionStorage.removeItem(key);
      }

      for (let size = 1 << 23; isFull && size > 0; size >>= 1) {
        try { sessionStorage.setItem(`filler${size}`, "x".repeat(size)); } catch {}
      }
    }, isFull);
  }
}

export async function withTab(use) {
  const server = createServer(serve);
  await new Promise(resolve => server.listen(0, "127.0.0.1", resolve));
  const profile = mkdtempSync(join(tmpdir(), "noodles-"));
  const flags = ["--headless", "--remote-debugging-pipe", `--user-data-dir=${profile}`];

  // Chromium won't start as root with its sandbox on.
  if (process.getuid() === 0) flags.push("--no-sandbox");
  const stdio = ["ignore", "ignore", "ignore", "pipe", "pipe"];
  const browser = spawn(process.env.CHROME_PATH ?? "chromium", flags, { stdio });
  const closed = new Promise(resolve => browser.on("close", resolve));
  const send = connect(browser);
  try {
    const { targetId } = await send("Target.createTarget", { url: "about:blank" });
    await use(await Tab.attach(send, server.address().port, targetId));
  } finally {
    send("Browser.close");
    await closed;
    server.close();
    rmSync(profile, { recursive: true, force: true, maxRetries: 5 });
  }
}
