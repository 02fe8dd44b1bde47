// All that nodes say to each other. Any message may be lost, late or repeated.
import ./layout { MonitorId, Reign, ServerId }
import ./pace { Postmark }
import ./succession { Report }
import ./transactions { Epoch, Transaction, TransactionSet }

pub type Message = to_server(ServerId, ToServer) | to_monitor(MonitorId, ToMonitor)

pub type ToServer =
  // A primary's own writes. With none, it's a heartbeat, which is answered all the same.
  | replicate(epoch: Epoch, writes: TransactionSet)
  // A replica's receipt, for all that it has ever stored firsthand.
  | stored(replica: ServerId, firsthand: TransactionSet)
  | probe(monitor: MonitorId, sent_at: Duration)
  // Stop following, or being, any primary from before this epoch, and say what you hold.
  | bar(leader: MonitorId, epoch: Epoch)
  | fetch(leader: MonitorId, wanted: TransactionSet)
  // Become the primary, with exactly `history`. `fill` has the transactions that you lack.
  | promote(reign: Reign, history: TransactionSet, fill: TransactionSet)
  // Ask this primary whether you may join it.
  | follow(reign: Reign)
  | join(replica: ServerId)
  // A primary's answer to `join`: all that it was promoted with.
  | welcome(reign: Reign, inherited: TransactionSet)

pub type ToMonitor =
  | status(server: ServerId, reign: Reign, barrier: Epoch, probed_at: Duration)
  | barred(server: ServerId, epoch: Epoch, report: Report)
  | supplied(donor: ServerId, transactions: TransactionSet)
  | down_vote(DownVote)
  // Elect me to replace this reign's primary.
  | canvass(candidate: MonitorId, epoch: Epoch, reign: Reign)
  | support(voter: MonitorId, epoch: Epoch)

// A monitor's vote that this reign's primary is down. It's sent again at every tick.
pub data DownVote {
  voter: MonitorId,
  reign: Reign,
  latest_epoch: Epoch,  // This tells the others which epochs are used up.
  postmark: Postmark,
  unheard: Frozen<Set<ServerId>>,  // The servers that the voter hasn't heard from lately.
}

// The server that sent it, unless a monitor did.
pub fn ToMonitor.server(self) -> ServerId? {
  match self {
    :status(server, _, _, _) | :barred(server, _, _) | :supplied(server, _) => server
    :down_vote(_) | :canvass(_, _, _) | :support(_, _) => none
  }
}

// Whether the write itself travels in this message. Every other set in a message only names writes,
// so nobody can come to hold one from it.
pub spec fn Message.carries(self, t: Transaction) -> Bool {
  match self {
    :to_server(_, body) => body.carries(t)
    :to_monitor(_, body) => body.carries(t)
  }
}

pub spec fn ToServer.carries(self, t: Transaction) -> Bool {
  match self {
    :replicate(_, writes) => writes.has(t)
    :promote(_, _, fill) => fill.has(t)
    :welcome(_, inherited) => inherited.has(t)
    else => false
  }
}

pub spec fn ToMonitor.carries(self, t: Transaction) -> Bool {
  self is :supplied(_, transactions) and transactions.has(t)
}
