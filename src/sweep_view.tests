import ./fixtures { done_sweep, step }
import ./sweep { Progress }

fn finished() -> Sweep {
  done_sweep([step(1, 500, 1000), step(2, 1000, 2000), step(4, 1000, 4000)])
}

// The same sweep, with just these of its three steps.
fn unfinished(state: Progress, steps: [Step]) -> Sweep {
  Sweep { ..finished(), state, steps: copy steps }
}

test "the sentence gives the recommendation, or why there's none" {
  expect verdict(finished()).starts_with("Use depth 2,")
    and not verdict(finished()).contains("clients")
  expect verdict(unfinished(:running, [])).ends_with("since the sweep is still running.")
  expect verdict(unfinished(:canceled, [])).ends_with("since the sweep was canceled.")
  expect verdict(unfinished(:interrupted, [])).ends_with("since the sweep was interrupted.")

  var poor = Sweep { ..finished(), target_us: 999 }
  expect verdict(poor) == "There is no recommendation, since each step had a p99 over the target."
  poor.steps[2].most_in_flight = 3
  expect verdict(poor).contains("each step fell short of its depth or had a p99 over the target.")
}

test "the sentence says when more clients are needed, even beside a recommendation" {
  var sweep = finished()
  sweep.steps[2].most_in_flight = 3
  expect verdict(sweep).starts_with("Use depth 2,")
    and verdict(sweep).contains("More clients are needed")
}

test "the table has each step's figures, and a row for each depth to come" {
  shown = step_table(unfinished(:running, [Step { ..step(1, 600, 1500), failed: 3 }])).text()
  expect shown.contains(
    "<td>1</td><td>1</td><td>1,200</td><td>3</td><td>600</td><td>1,500</td><td>1,500</td><td>–</td>"
      + "<td>had failures</td>"
  )

  expect shown.count("not measured") == 2
}

test "the chart draws throughput and p99 by depth, each to its own scale" {
  shown = chart(finished()).text()
  expect shown.contains(`points="100,60 300,0 500,0 "`)
  expect shown.contains(`points="100,90 300,60 500,0 "`) and shown.contains(`d="M0 60H600"`)
}

test "a step with no samples has no p99 in the chart" {
  shown = chart(unfinished(:running, [step(1, 0, none), step(2, 0, 1000)])).text()
  expect shown.contains(`points="100,120 300,120 "`) and shown.contains(`points="300,60 "`)
}

expect earlier([(7, finished())]).text().contains("<li>Sweep 7: fw 2.1 (done, use depth 2)</li>")
