// What every node knows about the cluster from the start.
import ./transactions { Epoch }

// A position in the list of servers, or of monitors.
pub type ServerId = Int where it >= 0
pub type MonitorId = Int where it >= 0

pub data Layout {
  is_promotable: List<Bool>,  // One for each server.
  acks: Int,                  // How many replicas have to store a write before it's acknowledged.
  monitor_count: Int,
  auto_rebuild: Bool = false,      // Whether a server with no local writes is rebuilt unasked.
  preferred: List<ServerId> = [],  // The successors that an operator would like, best first.
}
  where 1 <= acks < is_promotable.size
    and monitor_count >= 1
    and is_promotable[0]
    and preferred.all(server => server < is_promotable.size)

pub fn Layout.server_count(self) -> Int { @is_promotable.size }

// One server's time as the primary.
pub data Reign { epoch: Epoch, primary: ServerId }

pub const first_reign = Reign { epoch: 0, primary: 0 }

// How many servers a failover has to bar. The rest are then too few to be a primary and its acks.
pub fn Layout.bar_quorum(self) -> Int { @server_count() - @acks }

pub fn Layout.is_majority(self, votes: Int) -> Bool { votes > @monitor_count / 2 }
