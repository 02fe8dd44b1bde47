import random
import ./layout { Layout, ServerId }
import ./succession { Report }
import ./transactions { Epoch, Transaction, TransactionSet }

pub fn set_of(numbers: [Int], epoch: Epoch = 0) -> TransactionSet {
  var set = TransactionSet()
  for number in numbers { set.add(Transaction { epoch, number }) }
  set
}

pub fn server_set(ids: [ServerId]) -> Set<ServerId> { Set.of(ids) }

pub fn layout_of(servers: Int, acks: Int = 1, monitors: Int = 3) -> Layout {
  Layout { is_promotable: List.filled(servers, true), acks, monitor_count: monitors }
}

// Four servers, of which two have to be barred.
pub fn preferring(preferred: [ServerId], is_last_promotable: Bool = true) -> Layout {
  is_promotable: List<Bool> = [true, true, true, is_last_promotable]
  Layout { ..layout_of(4, acks: 2), is_promotable, preferred }
}

pub fn holding(numbers: [Int], reign_epoch: Epoch = 0, local_writes: Int = 0) -> Report {
  Report { reign_epoch, held: set_of(numbers), local_writes }
}

// At least one of the servers, in any order.
pub fn random_preference<T: Copy>(edit rng: random.Rng, servers: [T]) -> List<T> {
  var preferred = copy servers
  rng.shuffle(edit preferred)
  preferred.truncate(rng.between(1, servers.size))
  preferred
}
