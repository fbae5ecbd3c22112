type Hour = Int where 0 <= it <= 12

fn at(hour: Int) -> Moment { Moment.epoch() + 1h * hour }

fn Span.has(self, hour: Int) -> Bool { @from <= at(hour) < @until }

test "a moment is in the period of the last entry made by then" (hours: List<Hour>, asked: Hour) {
  var log = List<Dated<Int>>()
  for position, hour in hours { log.push(Dated { at: at(hour), value: position }) }

  found = periods(log).filter(period => period.span.has(asked)).map(period => period.value)
  expect found.size <= 1 and found.first() == hours.find_last_where(hour => hour <= asked)
}

test "merged spans cover the same time, with gaps between them" (
  pairs: List<(Hour, Hour)>,
  asked: Hour,
) {
  spans = pairs.map(((a, b)) => Span { from: at(min(a, b)), until: at(max(a, b) + 1) })
  joined = merged(spans)
  expect joined.any(span => span.has(asked)) == spans.any(span => span.has(asked))
  for i in 1..joined.size { expect joined[i - 1].until < joined[i].from }
}
