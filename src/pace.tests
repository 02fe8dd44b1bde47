fn Pace.settle_at(edit self, round_trip: Duration) {
  for _ in 0..100 { @note_round_trip(round_trip) }
}

fn is_about(actual: Duration, expected: Duration) -> Bool {
  expected - 1ms < actual < expected + 1ms
}

test "the timers follow the round trip, within limits, whatever the network was like before" {
  (round_trip, turn, stagger) = each(
    (100ms, 2s, 300ms),
    (300ms, 2s, 600ms),
    (1s, 6s, 1.65s),
    (2s, 12s, 3.15s),
    (1h, 12s, 3.15s),
  )
  var pace = Pace()
  pace.settle_at(each(0s, 1h))
  pace.settle_at(round_trip)
  expect is_about(pace.timers().turn, turn) and is_about(pace.timers().stagger, stagger)
}

test "one very late answer doesn't lengthen a turn" {
  var pace = Pace()
  pace.settle_at(10ms)
  pace.note_round_trip(1h)
  expect pace.timers().turn == 2s
}

test "votes time a round trip, however the clocks differ and however long a reply waits" {
  ahead = each(0s, 700ms, 1h)
  var first = Pace(), second = Pace()
  for round in 0..100 {
    now = 10s * round
    second.note_postmark(0, first.postmark(1, now), now + 200ms + ahead)
    first.note_postmark(1, second.postmark(0, now + 5s + ahead), now + 5.8s)
  }

  expect is_about(first.timers().turn, 6s) and is_about(second.timers().turn, 6s)
}
