import ./helpers { layout_of, server_set }

test "only the primary's own answer keeps it from suspicion" {
  var watch = Watch(layout_of(3))
  watch.note_status(0, first_reign, 0, 200ms)
  watch.note_status(1, first_reign, 0, 900ms)
  expect watch.suspicion(1199ms) is none
  expect watch.suspicion(1200ms) == :unresponsive
}

test "a verdict takes a majority of different monitors, and their votes expire" {
  var watch = Watch(layout_of(3, monitors: 4))
  watch.note_down_vote(1, first_reign, Frozen.of(Set()), 1s)
  watch.note_down_vote(1, first_reign, Frozen.of(Set()), 1s)
  expect watch.verdict(1s) is none
  watch.note_down_vote(2, first_reign, Frozen.of(Set()), 1.2s)
  expect watch.verdict(1.5s) == 3
  expect watch.verdict(1.6s) is none
}

test "a monitor that hears the primary has no verdict" {
  var watch = Watch(layout_of(3))
  for voter in 1..3 {
    watch.note_down_vote(voter, first_reign, Frozen.of(Set()), 500ms)
  }

  expect watch.verdict(500ms) is none
}

test "a new primary gets a fresh start, and votes on the old one don't count" {
  var watch = Watch(layout_of(3))
  watch.note_status(2, Reign { epoch: 1, primary: 1 }, 1, 5s)
  expect watch.reign.primary == 1 and watch.suspicion(5.9s) is none
  watch.note_down_vote(1, first_reign, Frozen.of(Set()), 6s)
  expect watch.suspicion(6s) == :unresponsive and watch.verdict(6s) is none
}

test "a primary whose replica is barred is suspected, though it answers" {
  var watch = Watch(layout_of(3))
  watch.note_status(1, first_reign, 1, 0s)
  watch.note_status(0, first_reign, 0, 900ms)
  expect watch.suspicion(1s) == :unfinished_failover
}

test "a vote lasts exactly 500ms" {
  var watch = Watch(layout_of(3))
  watch.note_down_vote(1, first_reign, Frozen.of(Set()), 1s)
  expect watch.verdict(1.5s) == 2 and watch.verdict(1.501s) is none
}

test "a vote against a newer primary is news of that primary, and clears the older votes" {
  var watch = Watch(layout_of(3))
  watch.note_down_vote(1, first_reign, Frozen.of(Set()), 5s)
  reign = Reign { epoch: 1, primary: 1 }
  watch.note_down_vote(2, reign, Frozen.of(Set()), 5s)
  expect watch.reign == reign and watch.down_votes.keys() == [2] and watch.suspicion(5.9s) is none
}

test "it takes answers from enough different servers, and each counts for just under 1s" {
  var watch = Watch(layout_of(3))
  expect not watch.hears_enough(0s)
  watch.note_answer(1, 4s)
  watch.note_answer(1, 5s)
  expect not watch.hears_enough(5s)
  watch.note_answer(each(0, 2), 5.5s)
  expect watch.hears_enough(5.999s) and not watch.hears_enough(6s)
}

test "a server is unheard by most, going by its own answers and the others' votes, while those last" {
  var watch = Watch(layout_of(4, monitors: 4))
  for server in 1..4 { watch.note_answer(server, 4.1s) }
  watch.note_down_vote(1, first_reign, Frozen.of(server_set([0, 1, 2, 3])), 4.7s)
  watch.note_down_vote(2, first_reign, Frozen.of(server_set([0, 1, 2])), 5s)
  watch.note_down_vote(3, first_reign, Frozen.of(server_set([1])), 5s)

  // Half of the monitors aren't a majority.
  expect watch.unheard(5.099s) == server_set([0])
  expect watch.unheard_by_most(5.099s) == server_set([0, 1])
  expect watch.unheard_by_most(5.1s) == server_set([0, 1, 2])
  expect watch.unheard_by_most(5.201s) == server_set([1])

  // A later vote replaces what its voter said before.
  watch.note_down_vote(3, first_reign, Frozen.of(server_set([0])), 5.3s)
  expect watch.unheard_by_most(5.3s) == server_set([0])
}
