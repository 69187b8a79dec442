// As much of a browser as the page uses. The markup, the script and every request are the real
// server's, so the script fails here if it asks for an element or a route that isn't there.
import assert from "node:assert/strict";
import { setTimeout as sleep } from "node:timers/promises";
import vm from "node:vm";

const RECONNECT_MS = 100;

// Returns the attributes of each opening tag.
function tags(html, name = "\\w+") {
  return [...html.matchAll(new RegExp(`<${name}\\b([^>]*)>`, "g"))].map(([, attributes]) =>
    Object.fromEntries(
      [...attributes.matchAll(/([\w-]+)(?:="([^"]*)")?/g)].map(([, key, value]) => [key, value ?? ""]),
    ),
  );
}

class Input {
  #value;
  #defaultValue;
  readOnly = false;

  constructor({ name, value }) {
    this.name = name;
    this.value = this.defaultValue = value;
    Object.seal(this);
  }

  get value() { return this.#value; }
  set value(value) { this.#value = String(value); }
  get defaultValue() { return this.#defaultValue; }
  set defaultValue(value) { this.#defaultValue = String(value); }
}

// It's sealed, so that setting a misspelled property throws.
class Element extends EventTarget {
  constructor(html, attributes) {
    super();
    this.hidden = "hidden" in attributes;
    this.disabled = "disabled" in attributes;
    this.textContent = "";
    this.innerHTML = "";
    const form = html.match(new RegExp(`<form id="${attributes.id}">(.*?)</form>`, "s"))?.[1] ?? "";
    this.inputs = tags(form, "input").map((input) => new Input(input));
    this.canSubmit = tags(form, "button").some((button) => (button.type ?? "submit") === "submit");
    Object.seal(this);
  }

  querySelectorAll(selector) {
    assert.equal(selector, "input");
    return this.inputs.values();
  }
}

// As in the HTML standard, it reconnects after a broken connection, and never after a refusal.
class EventSource extends EventTarget {
  static CONNECTING = 0;
  static OPEN = 1;
  static CLOSED = 2;
  readyState = EventSource.CONNECTING;

  constructor(tab, path) {
    super();
    this.#run(tab, path);
  }

  async #run(tab, path) {
    while (this.readyState !== EventSource.CLOSED) {
      try {
        const response = await tab.fetch(path);
        const type = response.headers.get("content-type");
        const isStream = response.status === 200 && type === "text/event-stream";
        this.readyState = isStream ? EventSource.OPEN : EventSource.CLOSED;
        if (isStream) await this.#read(response.body);
      } catch {
        // The connection broke.
      }
      if (this.readyState === EventSource.OPEN) this.readyState = EventSource.CONNECTING;
      this.dispatchEvent(new Event("error"));
      await tab.wait(RECONNECT_MS);
    }
  }

  async #read(body) {
    let unread = "";
    for await (const text of body.pipeThrough(new TextDecoderStream())) {
      const blocks = (unread + text).split("\n\n");
      unread = blocks.pop();
      for (const block of blocks.filter((block) => /^data:/m.test(block))) {
        this.dispatchEvent(new Event(block.match(/^event: ?(.*)$/m)?.[1] ?? "message"));
      }
    }
  }
}

export class Tab {
  #origin;
  #elements = new Map();
  #closing = new AbortController();
  #now = 0;
  #timers = [];

  // Replace this to delay or refuse a request. `send` passes it on to the server.
  network = (_path, send) => send();

  async open(origin) {
    this.#origin = origin;
    const html = await (await this.fetch("/")).text();
    const outsidePanel = html.replace(/<section.*<\/section>/s, "");
    for (const attributes of tags(outsidePanel).filter((tag) => tag.id)) {
      this.#elements.set(attributes.id, new Element(html, attributes));
    }

    const [{ src }] = tags(html, "script");
    const script = await this.fetch(src);
    assert.equal(script.headers.get("content-type"), "text/javascript");
    vm.runInNewContext(`"use strict";${await script.text()}`, {
      document: { getElementById: (id) => this.element(id) ?? null },
      fetch: (path, options) => this.fetch(path, options),
      setTimeout: (callback, ms) => void Promise.race([this.wait(ms), this.#skipped(ms)]).then(callback),
      setInterval: (callback, ms) => this.#every(ms, callback),
      AbortSignal: { timeout: (ms) => this.#timeLimit(ms) },
      EventSource: new Proxy(EventSource, { construct: (_, [path]) => new EventSource(this, path) }),
    });
  }

  close() { this.#closing.abort(); }

  // It never ends in a closed tab, which stops the page's loops.
  wait(ms) {
    return sleep(ms, null, { signal: this.#closing.signal }).catch(() => new Promise(() => {}));
  }

  // Intervals and time limits run only here, so polling can't hide an event that a test waits for.
  async skipSeconds(seconds) {
    for (let left = seconds; left > 0; left--) {
      this.#now += 1000;
      const due = this.#timers.filter((timer) => timer.at <= this.#now);
      this.#timers = this.#timers.filter((timer) => timer.at > this.#now);
      for (const timer of due) timer.run();
      await sleep(20);
    }
  }

  #after(ms, run) { this.#timers.push({ at: this.#now + ms, run }); }

  #skipped(ms) { return new Promise((resume) => this.#after(ms, resume)); }

  #every(ms, callback) {
    this.#after(ms, () => {
      this.#every(ms, callback);
      callback();
    });
  }

  #timeLimit(ms) {
    const limit = new AbortController();
    this.#after(ms, () => limit.abort());
    return limit.signal;
  }

  async fetch(path, options = {}) {
    const headers = { ...options.headers, "sec-fetch-site": "same-origin" };
    if (options.method) headers.origin = this.#origin;
    const signal = AbortSignal.any([this.#closing.signal, options.signal].filter(Boolean));
    const timedOut = new Promise((_, reject) => options.signal?.addEventListener("abort", reject));
    const send = () => fetch(this.#origin + path, { ...options, headers, signal });
    return Promise.race([this.network(path, send), timedOut]);
  }

  // An element inside the panel has only its attributes.
  element(id) {
    return this.#elements.get(id) ?? tags(this.#elements.get("panel").innerHTML).find((tag) => tag.id === id);
  }

  field(name) {
    return [...this.#elements.values()].flatMap((form) => form.inputs).find((input) => input.name === name);
  }

  click(id) {
    assert(!this.element(id).disabled, `${id} is disabled`);
    this.element(id).dispatchEvent(new Event("click"));
  }

  canType() { return this.element("settings").inputs.every((input) => !input.readOnly); }

  type(values) {
    for (const [name, value] of Object.entries(values)) {
      assert(!this.field(name).readOnly, `${name} can't be edited`);
      this.field(name).value = value;
    }
  }

  // Types the values into the form, and presses its button.
  submit(values, id = "settings") {
    this.type(values);
    const form = this.element(id);
    assert(form.canSubmit, "the form has no button");
    assert(!form.dispatchEvent(new Event("submit", { cancelable: true })), "the tab left the page");
  }
}
