const element = (id) => document.getElementById(id);

// The limit is longer than the 5 s that a change of settings may wait for commands to finish.
const request = (path, options) => fetch(path, { ...options, signal: AbortSignal.timeout(10_000) });

const send = (method, path, body) =>
  request(path, { method, headers: { "content-type": "application/json" }, body: JSON.stringify(body) });

let isStreamBroken = false;

// One fetch runs at a time, so an old panel can't replace a newer one.
let isStale = false;
let isFetching = false;

async function refresh() {
  isStale = true;
  if (isFetching) return;
  isFetching = true;
  while (isStale) {
    isStale = false;
    try {
      const response = await request("/panel");
      if (!response.ok) throw new Error(response.statusText);
      element("panel").innerHTML = await response.text();
      element("cancel-sweep").disabled = !element("running-sweep");
      element("offline").hidden = !isStreamBroken;
    } catch {
      element("offline").hidden = false;
      isStale = true;
    }
    await new Promise((resume) => setTimeout(resume, 250));
  }
  isFetching = false;
}

function watch() {
  const events = new EventSource("/events");
  events.addEventListener("changed", () => {
    isStreamBroken = false;
    refresh();
  });
  events.addEventListener("error", () => {
    isStreamBroken = true;
    element("offline").hidden = false;
    // A browser reconnects after a broken connection, but gives up for good after a refusal.
    if (events.readyState === EventSource.CLOSED) setTimeout(watch, 2000);
  });
}

watch();

// A stream whose server has hung looks the same as one with no news, so ask now and then anyway.
setInterval(refresh, 5000);

const isEdited = (input) => input.value !== input.defaultValue;

function fill(inputs, settings) {
  for (const input of inputs) input.value = input.defaultValue = settings[input.name];
}

// Only edited fields are sent, so this doesn't undo what another engineer has set.
async function apply(inputs) {
  const edited = inputs.filter(isEdited);
  const patch = Object.fromEntries(edited.map((input) => [input.name, Number(input.value)]));
  const response = await send("PATCH", "/settings", patch);
  const reply = await response.json();
  if (!response.ok) {
    // The edits may clash with a setting that has changed since the form was filled in.
    const saved = await request("/settings");
    if (saved.ok) fill(inputs.filter((input) => !isEdited(input)), await saved.json());
    return reply.message;
  }
  fill(inputs, reply);
  return response.status === 202 ? "Saved, and waiting for commands to finish." : "In force.";
}

// Depths are split at commas or spaces, and left for the server to check.
async function startSweep(inputs) {
  const typed = Object.fromEntries(inputs.map((input) => [input.name, input.value.trim()]));
  const response = await send("POST", "/sweeps", {
    depths: typed.depths ? typed.depths.split(/[\s,]+/).filter(Boolean).map(Number) : undefined,
    step_ms: Number(typed.step_ms),
    label: typed.label || undefined,
  });
  const reply = await response.json();
  return response.ok ? `Sweep ${reply.id} was started.` : reply.message;
}

async function cancelSweep(id) {
  const response = await request(`/sweeps/${id}/cancel`, { method: "POST" });
  return response.ok ? `Sweep ${id} was canceled.` : (await response.json()).message;
}

async function report(outcome, meanwhile, work) {
  element(outcome).textContent = meanwhile;
  element(outcome).textContent = await work.catch(() => "The server didn't answer.");
}

// A reply may fill the form in, so the form takes no more edits until it has come.
function onSubmit(form, outcome, meanwhile, act) {
  element(form).addEventListener("submit", async (event) => {
    event.preventDefault();
    const inputs = [...event.target.querySelectorAll("input")];
    if (inputs.some((input) => input.readOnly)) return;
    for (const input of inputs) input.readOnly = true;
    await report(outcome, meanwhile, act(inputs));
    for (const input of inputs) input.readOnly = false;
  });
}

onSubmit("settings", "outcome", "Applying…", apply);
onSubmit("sweep", "sweep-outcome", "Starting…", startSweep);

// The button is outside the panel, which could be redrawn in the middle of a click.
element("cancel-sweep").addEventListener("click", () => {
  element("cancel-sweep").disabled = true;
  report("sweep-outcome", "Canceling…", cancelSweep(element("running-sweep").value)).then(refresh);
});
