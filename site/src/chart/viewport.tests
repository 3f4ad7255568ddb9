fn two_hours() -> Viewport { Viewport(Span { start: 3600, end: 10_800 }) }

test "zooming keeps the time under the pointer" {
  var viewport = two_hours()
  viewport.zoom(4.0, 0.25)
  expect viewport.span() == Span { start: 4950, end: 6750 }
  expect viewport.time_at(0.25) == 5400 and viewport.across(5400) == 0.25
}

test "zooming stops at five minutes and at the whole day" {
  var viewport = two_hours()
  viewport.zoom(1000.0, 0.5)
  expect viewport.span() == Span { start: 7050, end: 7350 } and not viewport.can_zoom_in()
  viewport.zoom(0.0, 0.5)
  expect viewport == two_hours() and not viewport.can_zoom_out()
}

test "panning stops at the ends of the day" {
  var viewport = two_hours()
  viewport.frame(7200, 600)
  viewport.pan(0.5)
  expect viewport.span() == Span { start: 7200, end: 7800 }
  viewport.pan(99.0)
  expect viewport.span() == Span { start: 10_200, end: 10_800 }
}

test "any gesture leaves a time of the day under the pointer" (
  whole: Span,
  scale: F64,
  across: F64,
) {
  var viewport = Viewport(whole)
  viewport.zoom(scale, across)
  viewport.pan(across)
  expect whole.has(viewport.time_at(across))
}
