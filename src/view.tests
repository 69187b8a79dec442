test "a chart is scaled to its limit, or to a value that's over it" {
  expect chart("", [0, 5, 10], "", 20).text().contains(`points="0,120 300,90 600,60 "`)
  expect chart("", [40], "", 20).text().contains(`d="M0 60H600"`)
  expect chart("", [], "", 20).text().contains(`points=""`)
}
