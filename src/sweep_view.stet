// The markup of the sweeps on the engineer's page.
import markup
import ./sweep { Flaw, Step, Sweep }
import ./view { plot_height, plot_width, y_of }

// `sweeps` has the newest first, each with its id.
pub fn section(sweeps: [(Int, Sweep)]) -> Html {
  (id, newest) = sweeps.first() else return "<h2>Sweep</h2><p>No sweep has been run yet.</p>"

  // This tells the page's Cancel button which sweep the engineer is looking at.
  marker: Html = if newest.state == :running {
    """
      <data id="running-sweep" value="{id}"></data>
      """
  } else {
    ""
  }

  """
    <section>
      {marker}
      <h2>{title(id, newest)}</h2>
      <p>{verdict(newest)}</p>
      {step_table(newest)}
      {chart(newest)}
    </section>
    {earlier(sweeps[1..])}
    """
}

fn title(id: Int, sweep: Sweep) -> Text {
  if sweep.label is some(label) and not label.is_blank() {
    "Sweep {id}: {label}"
  } else {
    "Sweep {id}"
  }
}

fn verdict(sweep: Sweep) -> Text {
  advice: Text = match sweep.state {
    :running => "There is no recommendation yet, since the sweep is still running."
    :canceled => "There is no recommendation, since the sweep was canceled."
    :interrupted => "There is no recommendation, since the sweep was interrupted."
    :done => if sweep.recommended() is some(depth) {
      "Use depth {depth}, the smallest qualifying one within 5 percent of the best qualifying throughput."
    } else {
      found = Flaw.all.filter(flaw => sweep.steps.any(step => step.flaw(sweep.target_us) == flaw))
      "There is no recommendation, since each step {found.map(flaw => describe(flaw)).join(" or ")}."
    }
  }

  if not sweep.needs_more_load() { return advice }
  "{advice} More clients are needed to fill every depth."
}

table describe(flaw: Flaw) -> Str {
  :not_reached       => "fell short of its depth"
  :had_failures      => "had failures"
  :nothing_completed => "completed nothing"
  :over_target       => "had a p99 over the target"
}

// Every depth has a row from the start, so that the buttons below don't move as steps finish.
fn step_table(sweep: Sweep) -> Html {
  var rows = sweep.steps.map(step => row(step, sweep.target_us))
  for depth in sweep.depths[sweep.steps.size..] {
    rows.push("""
      <tr><td>{depth}</td><td colspan="7"></td><td>not measured</td></tr>
      """)
  }

  """
    <table>
      <tr>
        <th>Depth</th><th>Most in flight</th><th>Completed</th><th>Failed</th><th>Per second</th>
        <th>p99 (µs)</th><th>Read p99</th><th>Write p99</th><th>Result</th>
      </tr>
      {rows}
    </table>
    """
}

fn row(step: Step, target_us: Int) -> Html {
  numbers: List<Int?> = [
    step.most_in_flight,
    step.completed,
    step.failed,
    step.per_second,
    step.p99_us,
    step.read_p99_us,
    step.write_p99_us,
  ]

  outcome = if step.flaw(target_us) is some(flaw) { describe(flaw) } else { "qualifies" }
  "<tr><td>{step.depth}</td>{numbers.map(number => cell(number))}<td>{outcome}</td></tr>"
}

fn cell(number: Int?) -> Html { "<td>{number?.with_commas() else "–"}</td>" }

const max_depth_labels = 16

// Throughput has the left axis, and p99 the right. The depths are evenly spaced.
fn chart(sweep: Sweep) -> Html {
  rates: List<Int?> = sweep.steps.map(step => some(Int(step.per_second)))
  p99s = sweep.steps.map(step => step.p99_us)
  top_rate = top_of(rates, at_least: 1)
  top_p99 = top_of(p99s, at_least: sweep.target_us)
  target_y = y_of(sweep.target_us, top_p99)

  slots = sweep.depths.size
  var labels = List<Html>()
  for index in 0..slots by slots.ceil_div(max_depth_labels) {
    labels.push("""
      <text x="{x_of(index, slots)}" y="{plot_height + 16}" text-anchor="middle">{sweep.depths[index]}</text>
      """)
  }

  """
    <svg viewBox="-70 -30 790 185" role="img" aria-label="Throughput and p99 by depth" font-size="12">
      <path d="M0 0V{plot_height}H{plot_width}V0" fill="none" stroke="#999"/>
      {labels}
      <text x="{plot_width / 2}" y="{plot_height + 32}" text-anchor="middle">depth</text>
      <text x="-6" y="{plot_height + 4}" text-anchor="end">0</text>
      <g color="#1d4ed8" fill="currentColor">
        <text x="0" y="-14">commands a second</text>
        <text x="-6" y="4" text-anchor="end">{top_rate.with_commas()}</text>
        {series(rates, top_rate, slots)}
      </g>
      <g color="#c2410c" fill="currentColor">
        <text x="{plot_width}" y="-14" text-anchor="end">p99 (µs), with the target of {sweep.target_us.with_commas()} dashed</text>
        <text x="{plot_width + 6}" y="4">{top_p99.with_commas()}</text>
        <path d="M0 {target_y}H{plot_width}" stroke="currentColor" stroke-dasharray="5 4"/>
        {series(p99s, top_p99, slots)}
      </g>
    </svg>
    """
}

fn top_of(values: [Int?], at_least: Int) -> Int {
  max(values.filter_map(value => value).max() else at_least, at_least)
}

// A line with a dot at each value, so that a single one shows too.
fn series(values: [Int?], top: Int, slots: Int) -> Html {
  var points = "", dots = List<Html>()
  for index, value in values {
    (x, y) = (x_of(index, slots), y_of(value else continue, top))
    points.add("{x},{y} ")
    dots.push("""
      <circle cx="{x}" cy="{y}" r="3"/>
      """)
  }

  """
    <polyline points="{points}" fill="none" stroke="currentColor" stroke-width="2"/>{dots}
    """
}

fn x_of(index: Int, slots: Int) -> Int { (2 * index + 1) * plot_width / (2 * slots) }

fn earlier(sweeps: [(Int, Sweep)]) -> Html {
  if sweeps.is_empty() { return "" }
  var items = List<Html>()
  for (id, sweep) in sweeps {
    advice = if sweep.recommended() is some(depth) {
      "use depth {depth}"
    } else {
      "no recommendation"
    }

    items.push("<li>{title(id, sweep)} ({sweep.state.name}, {advice})</li>")
  }

  """
    <section id="earlier"><h2>Earlier sweeps</h2><ul>{items}</ul></section>
    """
}
