import ./helpers { set_of }

expect set_of([]).text() == "nothing"
expect set_of([5, 1, 3, 2, 2]).text() == "e0:1-3,5"

test "epochs are kept apart, and printed in order" {
  var set = set_of([3, 4], epoch: 2)
  set.add_all(set_of([1, 2]))
  expect set.text() == "e0:1-2 e2:3-4"
  expect set.of_epoch(2) == set_of([3, 4], epoch: 2)
}

// There are few of these, so that generated sets overlap.
type Small = Int where 0 <= it < 24

fn transaction(n: Small) -> Transaction { Transaction { epoch: n / 12, number: n % 12 + 1 } }

fn build(members: [Small]) -> TransactionSet {
  var set = TransactionSet()
  for n in members { set.add(transaction(n)) }
  set
}

test "sets act like plain lists" (a: List<Small>, b: List<Small>) {
  var union = build(a)
  union.add_all(build(b))
  expect union == build((a + b).sorted())
  expect build(a).without(build(b)) == build(a.filter(n => not b.has(n)))
  expect build(a).shared_with(build(b)) == build(a.filter(n => b.has(n)))
  expect build(a).has_all(build(b)) == b.all(n => a.has(n))
  expect build(a).count() == Set.of(a).size
  for n in 0..24 { expect build(a).has(transaction(n)) == a.has(n) }
}
