// The markup of the engineer's page.
import markup
import ./state { Entry }
import ./sweep { default_step_ms }
import ./traffic { Status }
import ./tuning { Settings }

const style: Html = embed "style.html"

pub fn page(panel: Html, saved: Settings) -> Html {
  fields = [
    field("Target p99 (µs)", "target_us", "{saved.target_us}"),
    field("Floor", "floor", "{saved.floor}"),
    field("Ceiling", "ceiling", "{saved.ceiling}"),
    field("Cut factor", "cut_factor", "{saved.cut_factor}"),
    field("Window (ms)", "window_ms", "{saved.window_ms}"),
  ]

  """
    <!doctype html>
    <html lang="en">
    <meta charset="utf-8">
    <meta name="viewport" content="width=device-width">
    <title>Queue depth autotuner</title>
    {style}
    <h1>Queue depth autotuner</h1>
    <p id="offline" role="alert" hidden>The server isn't answering, so these figures are old.</p>
    <div id="panel">{panel}</div>
    <h2>New sweep</h2>
    <form id="sweep">
      <label>Depths <input type="text" name="depths" value="" placeholder="floor to ceiling, doubling"></label>
      <label>Step (ms) <input type="number" required name="step_ms" value="{default_step_ms}"></label>
      <label>Label <input type="text" name="label" value=""></label>
      <button>Start</button>
      <button id="cancel-sweep" type="button" disabled>Cancel the sweep</button>
    </form>
    <p id="sweep-outcome" role="status"></p>
    <h2>Settings</h2>
    <form id="settings">{fields}<button>Apply</button></form>
    <p id="outcome" role="status"></p>
    <script type="module" src="/live.js"></script>
    </html>
    """
}

fn field(label: Str, name: Str, value: Str) -> Html {
  """
    <label>{label} <input type="number" step="any" required name="{name}" value="{value}"></label>
    """
}

// The part of the page that's drawn again at each change. `entries` has the oldest first.
pub fn panel(status: Status, entries: [Entry], sweeps: Html) -> Html {
  depth = if status.next_depth is some(next) { "{status.depth} → {next}" } else { "{status.depth}" }
  p99 = if status.recent.p99_us is some(p99_us) { "{p99_us.with_commas()} µs" } else { "–" }
  figures = [
    figure("Depth", depth),
    figure("In flight", "{status.in_flight}"),
    figure("Waiting", "{status.waiting}"),
    figure("Sliding p99", p99),
    figure("Samples", status.recent.samples.with_commas()),
    figure("Busy answers", status.busy_answers.with_commas()),
  ]

  depths = entries.map(entry => Int(entry.depth))
  p99s = entries.filter_map(entry => entry.window?.p99_us)
  """
    <section>
      <dl>{figures}</dl>
      {chart("Depth", depths, "ceiling", status.settings.ceiling)}
      {chart("Each window's p99 (µs)", p99s, "target", status.settings.target_us)}
    </section>
    {sweeps}
    """
}

fn figure(label: Str, value: Str) -> Html { "<div><dt>{label}</dt><dd>{value}</dd></div>" }

pub const plot_width = 600
pub const plot_height = 120

// Draws the values from left to right, with a dashed line at the limit.
fn chart(title: Str, values: [Int], limit_name: Str, limit: Int) -> Html {
  top = max(values.max() else limit, limit)
  var points = ""
  for index, value in values {
    points.add("{index * plot_width / max(values.size - 1, 1)},{y_of(value, top)} ")
  }

  limit_y = y_of(limit, top)
  """
    <h2>{title}</h2>
    <svg viewBox="-70 -10 790 140" role="img" aria-label="{title}" font-size="12">
      <path d="M0 0V{plot_height}H{plot_width}" fill="none" stroke="#999"/>
      <text x="-6" y="4" text-anchor="end">{top.with_commas()}</text>
      <text x="-6" y="{plot_height + 4}" text-anchor="end">0</text>
      <path d="M0 {limit_y}H{plot_width}" stroke="#c2410c" stroke-dasharray="5 4"/>
      <text x="{plot_width + 6}" y="{limit_y + 4}" fill="#c2410c">{limit_name} {limit.with_commas()}</text>
      <polyline points="{points}" fill="none" stroke="#1d4ed8" stroke-width="2"/>
    </svg>
    """
}

pub fn y_of(value: Int, top: Int) -> Int { plot_height - value * plot_height / top }
