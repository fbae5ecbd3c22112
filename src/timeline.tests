import ./by_hand { at }

type Hour = Int where 0 <= it <= 12

fn Span.has(self, hour: Int) -> Bool { @from <= at(hour) < @until }

test "a moment of the window is in the period of the last entry made by then" (
  hours: List<Hour>,
  window: (Hour, Hour),
) {
  var logs: Logs<(Text, Int), Int> = store.Table()
  for position, hour in hours {
    logs.insert(("mine", position), Dated { at: at(hour), value: position })
  }

  for other in ["min", "mine2"] { logs.insert((other, 0), Dated { at: at(0), value: -1 }) }

  all = periods(logs, "mine", Span { from: at(window.0), until: at(window.1 + 1) })
  for asked in window.0..=window.1 {
    found = all.filter(period => period.span.has(asked)).map(period => period.value)
    expect found.size <= 1 and found.first() == hours.find_last_where(hour => hour <= asked)
  }
}

test "merged spans cover the same time, with gaps between them" (
  pairs: List<(Hour, Hour)>,
  asked: Hour,
) {
  spans = pairs.map(((a, b)) => Span { from: at(min(a, b)), until: at(max(a, b) + 1) })
  joined = merged(spans)
  expect joined.any(span => span.has(asked)) == spans.any(span => span.has(asked))
  for i in 1..joined.size { expect joined[i - 1].until < joined[i].from }
}
