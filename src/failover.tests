import ./helpers { holding, layout_of, preferring, server_set, set_of }

const grace = 300ms

test "a failover bars, fills the successor's gaps and only then promotes it" {
  var failover = Failover(0, layout_of(3), 1, 0s), log = List<Event>()
  failover.note_report(1, 1, holding([1, 2, 3]), edit log)
  expect failover.tick(1s, grace, Set(), edit log)
    == [:to_server(0, :bar(0, 1)), :to_server(2, :bar(0, 1))]
  expect failover.holdup() == :too_few_barred(1)

  failover.note_report(2, 1, holding([1, 4]), edit log)
  expect failover.tick(1.1s, grace, Set(), edit log) == [:to_server(2, :fetch(0, set_of([4])))]
  expect failover.holdup() == :gaps_unfilled(set_of([4]))

  failover.note_supply(2, set_of([4, 9]), edit log)
  reign = Reign { epoch: 1, primary: 1 }
  expect failover.tick(1.2s, grace, Set(), edit log)
    == [:to_server(1, :promote(reign, set_of([1, 2, 3, 4]), set_of([4])))]
  expect failover.holdup() == :promotion_unconfirmed(1)
}

test "a report to another epoch's failover doesn't count" {
  var failover = Failover(0, layout_of(2), 2, 0s), log = List<Event>()
  failover.note_report(1, each(1, 3), holding([1]), edit log)
  _ = failover.tick(1s, grace, Set(), edit log)
  expect failover.holdup() == :too_few_barred(0)
}

test "it waits a while for slow servers, and then keeps to its choice" {
  var failover = Failover(0, layout_of(3, acks: 2), 1, 0s), log = List<Event>()
  failover.note_report(2, 1, holding([1]), edit log)
  _ = failover.tick(299ms, grace, Set(), edit log)
  expect failover.holdup() == :still_collecting and failover.plan is none
  _ = failover.tick(300ms, grace, Set(), edit log)
  failover.note_report(1, 1, holding([1, 2]), edit log)
  _ = failover.tick(400ms, grace, Set(), edit log)
  expect failover.plan == Plan { successor: 2, history: set_of([1]) }
}

test "it goes on barring while nobody is fit" {
  var failover = Failover(0, layout_of(3, acks: 2), 1, 0s), log = List<Event>()
  failover.note_report(1, 1, holding([1], local_writes: 1), edit log)
  expect failover.tick(1s, grace, Set(), edit log).size == 2
  expect failover.holdup() is :nobody_fit(_)
}

test "it asks every donor for the gaps, for as long as any is missing" {
  var failover = Failover(0, layout_of(3), 1, 0s), log = List<Event>()
  failover.note_report(0, 1, holding([1, 2]), edit log)
  failover.note_report(1, 1, holding([3]), edit log)
  failover.note_report(2, 1, holding([3, 4]), edit log)
  expect failover.tick(0s, grace, Set(), edit log)
    == [:to_server(1, :fetch(0, set_of([3]))), :to_server(2, :fetch(0, set_of([3, 4])))]

  failover.note_supply(1, set_of([3]), edit log)
  expect failover.tick(each(1s, 1h), grace, Set(), edit log)
    == [:to_server(2, :fetch(0, set_of([4])))]
}

fn Failover.choice_at(edit self, now: Duration, unheard_by_most: [ServerId] = []) -> ServerId? {
  var log = List<Event>()
  _ = @tick(now, grace, server_set(unheard_by_most), edit log)
  @plan?.successor
}

test "it doesn't wait for slow servers once the first preferred one has answered" {
  var failover = Failover(0, preferring([3, 2]), 1, 0s), log = List<Event>()
  for server in 1..=2 { failover.note_report(server, 1, holding([1]), edit log) }
  expect failover.choice_at(100ms) is none
  failover.note_report(3, 1, holding([]), edit log)
  expect failover.choice_at(200ms) == 3 and failover.holdup() == :gaps_unfilled(set_of([1]))
}

test "it still waits until enough are barred" {
  var failover = Failover(0, preferring([3]), 1, 0s), log = List<Event>()
  failover.note_report(3, 1, holding([1]), edit log)
  expect failover.choice_at(100ms) is none
  failover.note_report(1, 1, holding([1]), edit log)
  expect failover.choice_at(200ms) == 3
}

test "it waits as usual if the first preferred server is passed over" {
  (is_promotable, local_writes) = each((false, 0), (true, 1))
  var failover = Failover(0, preferring([3, 2], is_promotable), 1, 0s), log = List<Event>()
  failover.note_report(3, 1, holding([1], local_writes: local_writes), edit log)
  for server in 1..=2 { failover.note_report(server, 1, holding([1]), edit log) }
  expect failover.choice_at(299ms) is none
  expect failover.choice_at(300ms) == 2
}

test "it waits as usual if most monitors haven't heard from the first preferred server" {
  var failover = Failover(0, preferring([3, 2]), 1, 0s), log = List<Event>()
  for server in 1..=3 { failover.note_report(server, 1, holding([1]), edit log) }
  expect failover.choice_at(299ms, unheard_by_most: [0, 3]) is none
  expect failover.choice_at(300ms, unheard_by_most: [0, 3]) == 2

  // What the monitors hear later doesn't change the choice.
  expect failover.choice_at(400ms, unheard_by_most: [2]) == 2
}

test "it only settles early for a server that's unheard by most if no slow one could be better" {
  var failover = Failover(0, preferring([3]), 1, 0s), log = List<Event>()
  failover.note_report(3, 1, holding([1]), edit log)
  failover.note_report(2, 1, holding([1], local_writes: 1), edit log)
  expect failover.choice_at(100ms, unheard_by_most: [0, 3]) is none

  var answered = copy failover
  answered.note_report(1, 1, holding([1]), edit log)
  expect answered.choice_at(300ms, unheard_by_most: [0, 3]) == 1

  var unanswered = copy failover
  expect unanswered.choice_at(300ms, unheard_by_most: [0, 3]) == 3
  expect failover.choice_at(200ms, unheard_by_most: [0, 1, 3]) == 3
}
