// All that nodes say to each other. Any message may be lost, late or repeated.
import ./layout { MonitorId, Reign, ServerId }
import ./succession { Report }
import ./transactions { Epoch, TransactionSet }

pub type Message = to_server(ServerId, ToServer) | to_monitor(MonitorId, ToMonitor)

pub type ToServer =
  // A primary's own writes. With none, it's a heartbeat, which is answered all the same.
  | replicate(epoch: Epoch, writes: TransactionSet)
  // A replica's receipt, for all that it has ever stored firsthand.
  | stored(replica: ServerId, firsthand: TransactionSet)
  | probe(monitor: MonitorId)
  // Stop following, or being, any primary from before this epoch, and say what you hold.
  | bar(leader: MonitorId, epoch: Epoch)
  | fetch(leader: MonitorId, wanted: TransactionSet)
  // Become the primary, with exactly `history`. `fill` has the transactions that you lack.
  | promote(reign: Reign, history: TransactionSet, fill: TransactionSet)
  // Ask this primary whether you may join it.
  | follow(reign: Reign)
  | join(replica: ServerId)
  // A primary's answer to `join`: all that it was promoted with.
  | welcome(reign: Reign, inherited: TransactionSet)

pub type ToMonitor =
  | status(server: ServerId, reign: Reign, barrier: Epoch)
  | barred(server: ServerId, epoch: Epoch, report: Report)
  | supplied(donor: ServerId, transactions: TransactionSet)
  // `latest_epoch` tells the others which epochs are used up.
  | down_vote(voter: MonitorId, reign: Reign, latest_epoch: Epoch)
  // Elect me to replace this reign's primary.
  | canvass(candidate: MonitorId, epoch: Epoch, reign: Reign)
  | support(voter: MonitorId, epoch: Epoch)
