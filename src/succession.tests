import ./helpers { holding, layout_of, preferring, server_set, set_of }

fn promotes(successor: ServerId, history: [Int]) -> Decision {
  :promote(Plan { successor, history: set_of(history) })
}

test "the replica with the fewest gaps succeeds, and gets what any other holds" {
  expect decide(layout_of(3), [none, holding([1, 4]), holding([1, 2, 3])], Set())
    == promotes(2, [1, 2, 3, 4])
}

test "a tie goes to the first that's listed" {
  expect decide(layout_of(3), [none, holding([2]), holding([1])], Set()) == promotes(1, [1, 2])
  expect decide(layout_of(3), [none, holding([]), holding([])], Set()) == promotes(1, [])
}

test "nobody is chosen while the old primary could reach enough replicas" {
  reports = [none, holding([1]), holding([1]), holding([1]), none]
  expect decide(layout_of(5, acks: 1), reports, Set()) == :too_few_barred
  expect decide(layout_of(5, acks: 2), reports, Set()) == promotes(1, [1])
}

test "a never-promotable replica gives its transactions, but is passed over" {
  layout = Layout { ..layout_of(3), is_promotable: [true, false, true] }
  expect decide(layout, [none, holding([1, 2, 3]), holding([])], Set()) == promotes(2, [1, 2, 3])
}

test "so is a replica with local writes" {
  stray = holding([1, 2], local_writes: 1)
  expect decide(layout_of(3), [none, stray, holding([1])], Set()) == promotes(2, [1, 2])
  expect decide(layout_of(3), [none, stray, stray], Set()) == :nobody_fit
}

test "a write that an earlier failover abandoned stays abandoned" {
  reports = [holding([1, 2]), none, holding([1], reign_epoch: 1)]
  expect decide(layout_of(3), reports, Set()) == promotes(2, [1])
  expect standing_of(reports[0], true, set_of([1]))
    == :has_strays(Strays { local_writes: 0, abandoned: set_of([2]) })
}

test "the earliest preferred server that has answered succeeds, however many gaps it has" {
  reports = [none, holding([1, 2]), holding([1]), holding([])]
  expect decide(preferring([3, 2]), reports, Set()) == promotes(3, [1, 2])
  expect decide(preferring([0, 2, 3]), reports, Set()) == promotes(2, [1, 2])
  expect decide(preferring([0]), reports, Set()) == promotes(1, [1, 2])
}

test "a preferred server is passed over if it's never promotable or has strays" {
  current = holding([1], reign_epoch: 1)
  unfit = each(holding([1], reign_epoch: 1, local_writes: 1), holding([1, 2]))
  expect decide(preferring([3, 2]), [none, current, current, unfit], Set()) == promotes(2, [1])
  expect decide(preferring([3]), [none, current, current, unfit], Set()) == promotes(1, [1])

  layout = preferring([3, 2], is_last_promotable: false)
  expect decide(layout, [none, current, current, current], Set()) == promotes(2, [1])
}

test "a preferred server isn't chosen until enough are barred" {
  expect decide(preferring([3]), [none, none, none, holding([1])], Set()) == :too_few_barred
}

test "a server that's unheard by most monitors is passed over, however current or preferred it is" {
  reports = [none, holding([1, 2]), holding([1]), holding([])]
  expect decide(preferring([]), reports, server_set([0, 1])) == promotes(2, [1, 2])
  expect decide(preferring([1, 3]), reports, server_set([1])) == promotes(3, [1, 2])
}

test "if every fit server is unheard by most, the choice and its reasons are as if none were" {
  layout = each(preferring([]), preferring([1, 3]))
  reports = [none, holding([1, 2], local_writes: 1), holding([1]), holding([])]
  unheard_by_most = server_set([2, 3])
  expect decide(layout, reports, unheard_by_most) is :promote(_)
  expect decide(layout, reports, unheard_by_most) == decide(layout, reports, Set())
  expect standings_of(layout, reports, unheard_by_most, set_of([1, 2]))
    == standings_of(layout, reports, Set(), set_of([1, 2]))
}

test "a server that's unheard by most, and isn't fit, keeps its own reason" {
  layout = Layout { ..layout_of(5), is_promotable: [true, true, false, true, true] }
  reports = [none, holding([], local_writes: 1), holding([]), holding([]), holding([])]
  expect standings_of(layout, reports, server_set([0, 1, 2, 3]), set_of([]))
    is [:no_report, :has_strays(_), :never_promotable, :unheard_by_most, :fit(_)]
}
