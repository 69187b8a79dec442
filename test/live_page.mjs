// Runs src/live.js in a stand-in for a browser, against the built proxy. See live_page.sh.
import assert from "node:assert/strict";
import { spawn } from "node:child_process";
import { once } from "node:events";
import { mkdtempSync } from "node:fs";
import { createServer } from "node:http";
import { afterEach, beforeEach, test } from "node:test";
import { setTimeout as sleep } from "node:timers/promises";
import { isDeepStrictEqual } from "node:util";
import { Tab } from "./fake_browser.mjs";

const origin = `http://127.0.0.1:${process.env.PORT}`;
let device, heldCommands, data, proxy, tab;

async function startProxy() {
  const env = { ...process.env, DATA: data, DEVICE_URL: `http://127.0.0.1:${device.address().port}` };
  proxy = spawn(process.env.PROGRAM, { env, stdio: ["ignore", "pipe", "ignore"] });
  await eventually(() => fetch(`${origin}/healthz`).then((reply) => reply.ok, () => false), true);
}

async function killProxy() {
  if (proxy.kill("SIGKILL")) await once(proxy, "exit");
}

beforeEach(async () => {
  // The device holds each command until the test ends it.
  heldCommands = [];
  device = createServer((_, response) => heldCommands.push(response)).listen(0, "127.0.0.1");
  await once(device, "listening");
  data = `${mkdtempSync("run-")}/data`;
  await startProxy();
  tab = new Tab();
  await tab.open(origin);
  await eventually(() => figure("Depth"), "1");
});

afterEach(async () => {
  tab.close();
  await killProxy();
  device.closeAllConnections();
  device.close();
});

async function eventually(read, expected) {
  const deadline = performance.now() + 15_000;
  while (performance.now() < deadline) {
    if (isDeepStrictEqual(await read(), expected)) return;
    await sleep(10);
  }
  assert.deepEqual(await read(), expected);
}

async function call(method, path, body) {
  const headers = { "content-type": "application/json" };
  const reply = await fetch(origin + path, { method, headers, body: JSON.stringify(body) });
  assert.equal(reply.status, 200);
  return reply.json();
}

const change = (settings) => call("PATCH", "/settings", settings);
const saved = () => call("GET", "/settings");
const sendCommand = () => call("POST", "/commands", { op: "read" });

const figure = (label) => tab.element("panel").innerHTML.match(`<dt>${label}</dt><dd>(.*?)<`)?.[1];
const outcome = () => tab.element("outcome").textContent;
const isOffline = () => !tab.element("offline").hidden;

test("the panel follows the depth, the commands and their latency", async () => {
  await change({ floor: 2, window_ms: 60_000 });
  const commands = Promise.all([sendCommand(), sendCommand(), sendCommand()]);
  await eventually(() => ["Depth", "In flight", "Waiting"].map(figure), ["2", "2", "1"]);

  for (let left = 3; left > 0; left--) {
    await eventually(() => heldCommands.length > 0, true);
    heldCommands.shift().end("{}");
  }
  await commands;
  await eventually(() => ["In flight", "Waiting", "Samples"].map(figure), ["0", "0", "3"]);
  const { recent } = await call("GET", "/status");
  assert.equal(figure("Sliding p99"), `${recent.p99_us.toLocaleString("en-US")} µs`);
  assert(!isOffline());
});

test("the form changes every setting", async () => {
  const settings = { target_us: 2500, floor: 3, ceiling: 9, cut_factor: 0.75, window_ms: 200 };
  tab.submit(settings);
  await eventually(outcome, "In force.");
  assert.deepEqual(await saved(), settings);
  await eventually(() => figure("Depth"), "3");
});

test("the form keeps what another engineer has set", async () => {
  await change({ ceiling: 20 });
  tab.submit({ floor: 2 });
  await eventually(() => tab.field("ceiling").value, "20");

  await change({ floor: 4, ceiling: 30 });
  tab.submit({ target_us: 7 });
  const expected = { target_us: 7, floor: 4, ceiling: 30, cut_factor: 0.5, window_ms: 1000 };
  await eventually(saved, expected);
});

test("a refusal is shown, and what was typed can be corrected", async () => {
  tab.submit({ floor: 99 });
  await eventually(outcome, "the floor can't be above the ceiling");
  assert.equal((await saved()).floor, 1);

  tab.submit({ ceiling: 100 });
  await eventually(outcome, "In force.");
  assert.equal((await saved()).floor, 99);
});

test("a ceiling that waits for commands isn't said to be in force", async () => {
  tab.submit({ floor: 2 });
  await eventually(outcome, "In force.");
  const commands = Promise.all([sendCommand(), sendCommand()]);
  await eventually(() => heldCommands.length, 2);
  tab.submit({ floor: 1, ceiling: 1 });
  await eventually(outcome, "Saved, and waiting for commands to finish.");
  await eventually(() => figure("Depth"), "2 → 1");

  for (const command of heldCommands) command.end("{}");
  await commands;
  await eventually(() => figure("Depth"), "1");
});

test("a slow panel neither hides a later change nor replaces it", async () => {
  let deliver;
  tab.network = async (path, send) => {
    const response = await send();
    if (path === "/panel" && !deliver) await new Promise((resume) => (deliver = resume));
    return response;
  };

  await change({ floor: 2 });
  await eventually(() => Boolean(deliver), true);
  await change({ floor: 3 });
  await sleep(1500); // The event for that has to arrive first.
  deliver();
  await sleep(100);
  await eventually(() => figure("Depth"), "3");
});

test("a panel that's refused is fetched again, and the figures are marked as old meanwhile", async () => {
  const usual = tab.network;
  tab.network = (path, send) => (path === "/panel" ? new Response("", { status: 503 }) : send());
  await change({ floor: 2 });
  await eventually(isOffline, true);
  await sleep(1500); // No event may be left to fetch it.
  assert.equal(figure("Depth"), "1");

  tab.network = usual;
  await eventually(() => [figure("Depth"), isOffline()], ["2", false]);
});

test("the page says when the server is down, and goes on after a restart", async () => {
  await killProxy();
  await eventually(isOffline, true);
  tab.submit({ floor: 2 });
  await eventually(outcome, "The server didn't answer.");

  await startProxy();
  await eventually(isOffline, false);
  await change({ floor: 5 });
  await eventually(() => figure("Depth"), "5");
});

test("a refusal shows the setting that another engineer changed", async () => {
  await change({ floor: 2 });
  tab.submit({ floor: 1, ceiling: 1 }); // The form still had a floor of 1, so that isn't an edit.
  await eventually(outcome, "the floor can't be above the ceiling");
  assert.deepEqual([tab.field("floor").value, tab.field("ceiling").value], ["2", "1"]);

  tab.submit({ floor: 1 });
  await eventually(outcome, "In force.");
  assert.equal((await saved()).ceiling, 1);
});

test("the page goes on after its event stream is refused, as by a gateway during a restart", async () => {
  const usual = tab.network;
  let refusals = 0;
  tab.network = (path, send) => {
    if (path !== "/events") return send();
    refusals++;
    return new Response("", { status: 502 });
  };

  await killProxy();
  await eventually(() => refusals > 0 && isOffline(), true);
  await startProxy();
  tab.network = usual;
  await change({ floor: 5 });
  await eventually(() => [figure("Depth"), isOffline()], ["5", false]);
});

test("a ceiling can be taken back while it waits", async () => {
  await change({ floor: 2, window_ms: 60_000 });
  await change({ floor: 1 });
  const commands = Promise.all([sendCommand(), sendCommand()]);
  await eventually(() => heldCommands.length, 2);
  tab.submit({ ceiling: 1 });
  await eventually(() => figure("Depth"), "2 → 1");

  await eventually(() => tab.canType(), true);
  tab.submit({ ceiling: 64 });
  await eventually(() => [figure("Depth"), outcome()], ["2", "In force."]);
  assert.equal((await saved()).ceiling, 64);

  for (const command of heldCommands) command.end("{}");
  await commands;
});

test("while any reply is slow, the form shows no old verdict, and loses nothing that's typed", async () => {
  const firstEdits = { accepted: { target_us: 11 }, refused: { target_us: 0 }, lost: { target_us: 12 } };
  const laterEdits = { target_us: 2500, floor: 3, ceiling: 9, cut_factor: 0.75, window_ms: 200 };
  const usual = tab.network;
  const defaults = await saved();
  for (const [fate, firstEdit] of Object.entries(firstEdits)) {
    for (const [name, value] of Object.entries(laterEdits)) {
      tab.submit(defaults);
      await eventually(async () => [await saved(), outcome()], [defaults, "In force."]);

      let deliver;
      tab.network = async (path, send) => {
        const response = await send();
        if (path !== "/settings" || deliver) return response;
        await new Promise((resume) => (deliver = resume));
        if (fate === "lost") throw new TypeError("the connection broke");
        return response;
      };

      tab.submit(firstEdit);
      await eventually(() => Boolean(deliver), true);
      const whileWaiting = outcome();
      const typesEarly = tab.canType();
      if (typesEarly) tab.type({ [name]: value });
      deliver();
      await sleep(50);
      await eventually(() => tab.canType(), true);
      if (!typesEarly) tab.type({ [name]: value });
      assert.equal(tab.field(name).value, `${value}`, `${name} was lost to a reply that was ${fate}`);
      assert.notEqual(whileWaiting, "In force.");

      tab.network = usual;
      tab.submit(name === "target_us" ? {} : { target_us: 13 });
      const expected = { ...defaults, target_us: 13, [name]: value };
      await eventually(async () => [await saved(), outcome()], [expected, "In force."]);
    }
  }
});

test("pressing Apply twice sends one change", async () => {
  let sent = 0;
  tab.network = (path, send) => {
    if (path === "/settings") sent++;
    return send();
  };

  tab.submit({ floor: 2 });
  tab.submit({});
  await eventually(outcome, "In force.");
  assert.equal(sent, 1);
});

test("the figures are marked as old while the server hangs", async () => {
  proxy.kill("SIGSTOP");
  await tab.skipSeconds(20);
  await eventually(isOffline, true);

  proxy.kill("SIGCONT");
  await eventually(isOffline, false);
});

test("whichever requests go silent, old figures are marked and the form is answered", async () => {
  const paths = ["/events", "/panel", "/settings"];
  const subsets = paths.reduce((found, path) => found.flatMap((set) => [set, [...set, path]]), [[]]);
  let floor = 1;
  for (const silent of subsets) {
    tab.close();
    tab = new Tab();
    const usual = tab.network;
    tab.network = (path, send) => (silent.includes(path) ? new Promise(() => {}) : send());
    await tab.open(origin);
    await change({ floor: ++floor });
    tab.submit({ target_us: floor });
    await tab.skipSeconds(20);

    const isHonest = () => figure("Depth") === `${floor}` || isOffline();
    const isAnswered = () => ["In force.", "The server didn't answer."].includes(outcome());
    await eventually(() => [silent, isHonest(), isAnswered(), tab.canType()], [silent, true, true, true]);

    tab.network = usual;
    await tab.skipSeconds(20);
    await eventually(() => figure("Depth"), `${floor}`);
  }
});

const sweepOutcome = () => tab.element("sweep-outcome").textContent;
const shows = (text) => tab.element("panel").innerHTML.includes(text);
const canCancel = () => !tab.element("cancel-sweep").disabled;

test("the page starts a sweep, and follows it to its end", async () => {
  tab.submit({ depths: " 1, 2 4,", step_ms: 100, label: "fw 2.1" }, "sweep");
  await eventually(sweepOutcome, "Sweep 1 was started.");
  const { depths, step_ms, label } = await call("GET", "/sweeps/1");
  assert.deepEqual([depths, step_ms, label], [[1, 2, 4], 100, "fw 2.1"]);
  await eventually(() => shows("since each step fell short of its depth. More clients are needed"), true);
  assert(!canCancel());
});

test("the page cancels the sweep that it shows, whoever started it", async () => {
  assert(!canCancel());
  tab.submit({ step_ms: 60_000 }, "sweep");
  await eventually(canCancel, true);
  const { depths, label } = await call("GET", "/sweeps/1");
  assert.deepEqual([depths, label], [[1, 2, 4, 8, 16, 32, 64], null]);

  tab.close();
  tab = new Tab();
  await tab.open(origin);
  await eventually(canCancel, true);
  tab.click("cancel-sweep");
  await eventually(() => [sweepOutcome(), shows("was canceled"), canCancel()], ["Sweep 1 was canceled.", true, false]);

  tab.submit({ step_ms: 60_000 }, "sweep");
  await eventually(() => shows("<li>Sweep 1 (canceled, no recommendation)</li>") && canCancel(), true);
  tab.click("cancel-sweep");
  await eventually(sweepOutcome, "Sweep 2 was canceled.");
});

test("the page says why a sweep was refused", async () => {
  const refusals = {
    "8, 4": "each higher than the last",
    "65": "between the floor and the ceiling",
    "1, two": "depths[1]",
  };
  for (const [depths, why] of Object.entries(refusals)) {
    tab.submit({ depths }, "sweep");
    await eventually(() => sweepOutcome().includes(why) || sweepOutcome(), true);
  }

  tab.submit({ depths: "4", step_ms: 60_000 }, "sweep");
  await eventually(sweepOutcome, "Sweep 1 was started.");
  tab.submit({}, "sweep");
  await eventually(sweepOutcome, "another sweep is running");
});
