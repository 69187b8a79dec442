const element = (id) => document.getElementById(id);

// The limit is longer than the 5 s that a change of settings may wait for commands to finish.
const request = (path, options) => fetch(path, { ...options, signal: AbortSignal.timeout(10_000) });

let isStreamBroken = false;

// One fetch runs at a time, so an old panel can't replace a newer one.
let isStale = false;
let isFetching = false;

async function refresh() {
  isStale = true;
  if (isFetching) return;
  isFetching = true;
  while (isStale) {
    isStale = false;
    try {
      const response = await request("/panel");
      if (!response.ok) throw new Error(response.statusText);
      element("panel").innerHTML = await response.text();
      element("offline").hidden = !isStreamBroken;
    } catch {
      element("offline").hidden = false;
      isStale = true;
    }
    await new Promise((resume) => setTimeout(resume, 250));
  }
  isFetching = false;
}

function watch() {
  const events = new EventSource("/events");
  events.addEventListener("changed", () => {
    isStreamBroken = false;
    refresh();
  });
  events.addEventListener("error", () => {
    isStreamBroken = true;
    element("offline").hidden = false;
    // A browser reconnects after a broken connection, but gives up for good after a refusal.
    if (events.readyState === EventSource.CLOSED) setTimeout(watch, 2000);
  });
}

watch();

// A stream whose server has hung looks the same as one with no news, so ask now and then anyway.
setInterval(refresh, 5000);

const isEdited = (input) => input.value !== input.defaultValue;

function fill(inputs, settings) {
  for (const input of inputs) input.value = input.defaultValue = settings[input.name];
}

// Only edited fields are sent, so this doesn't undo what another engineer has set.
async function apply(inputs) {
  const edited = inputs.filter(isEdited);
  const response = await request("/settings", {
    method: "PATCH",
    headers: { "content-type": "application/json" },
    body: JSON.stringify(Object.fromEntries(edited.map((input) => [input.name, Number(input.value)]))),
  });
  const reply = await response.json();
  if (!response.ok) {
    // The edits may clash with a setting that has changed since the form was filled in.
    const saved = await request("/settings");
    if (saved.ok) fill(inputs.filter((input) => !isEdited(input)), await saved.json());
    return reply.message;
  }
  fill(inputs, reply);
  return response.status === 202 ? "Saved, and waiting for commands to finish." : "In force.";
}

// A reply fills the form in, so the form takes no more edits until it has come.
element("settings").addEventListener("submit", async (event) => {
  event.preventDefault();
  const inputs = [...event.target.querySelectorAll("input")];
  if (inputs.some((input) => input.readOnly)) return;
  for (const input of inputs) input.readOnly = true;
  element("outcome").textContent = "Applying…";
  element("outcome").textContent = await apply(inputs).catch(() => "The server didn't answer.");
  for (const input of inputs) input.readOnly = false;
});
