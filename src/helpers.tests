import ./transactions { Epoch, Transaction, TransactionSet }

pub fn set_of(numbers: [Int], epoch: Epoch = 0) -> TransactionSet {
  var set = TransactionSet()
  for number in numbers { set.add(Transaction { epoch, number }) }
  set
}
