import ./helpers { layout_of }

test "a monitor has one vote in each epoch" {
  var voter = Election(0, layout_of(3))
  expect voter.vote_for(1, 1) and voter.vote_for(1, 1)
  expect not voter.vote_for(2, 1)
  expect voter.vote_for(2, 3)
  expect not voter.vote_for(1, 2)
}

test "a candidate needs more than half, and a repeated or stale vote adds nothing" {
  var candidate = Election(0, layout_of(3, monitors: 4))
  candidate.stand(4)
  expect candidate.epoch == 5 and not candidate.vote_for(1, 5)
  candidate.note_support(1, 5)
  candidate.note_support(1, 5)
  candidate.note_support(2, 4)
  expect not candidate.is_won()
  candidate.note_support(2, 5)
  expect candidate.is_won()

  candidate.stand(0)
  expect candidate.epoch == 6 and candidate.support() == 1
}

test "a lone monitor elects itself" {
  var candidate = Election(0, layout_of(3, monitors: 1))
  candidate.stand(0)
  expect candidate.is_won()
}
