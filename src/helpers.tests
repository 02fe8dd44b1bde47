import random
import ./layout { Layout }
import ./transactions { Epoch, Transaction, TransactionSet }

pub fn set_of(numbers: [Int], epoch: Epoch = 0) -> TransactionSet {
  var set = TransactionSet()
  for number in numbers { set.add(Transaction { epoch, number }) }
  set
}

pub fn layout_of(servers: Int, acks: Int = 1, monitors: Int = 3) -> Layout {
  Layout { is_promotable: List.filled(servers, true), acks, monitor_count: monitors }
}

// At least one of the servers, in any order.
pub fn random_preference<T: Copy>(edit rng: random.Rng, servers: [T]) -> List<T> {
  var preferred = copy servers
  rng.shuffle(edit preferred)
  preferred.truncate(rng.between(1, servers.size))
  preferred
}
