// What a node did and why. These are only for people to read, and no node acts on one.
import ./layout { Reign, ServerId }
import ./succession { Report, Standing, Strays }
import ./transactions { Epoch, TransactionSet }
import ./watch { Suspicion }

pub type Event =
  // A monitor's.
  | suspected(primary: ServerId, suspicion: Suspicion)
  | reassured(primary: ServerId)
  | stood(epoch: Epoch, primary: ServerId, down_votes: Int)
  | elected(epoch: Epoch, votes: Int)
  | not_elected(epoch: Epoch, votes: Int)
  // A leader's.
  | barred(server: ServerId, report: Report)
  | chose(reign: Reign, standings: List<Standing>)
  | fetched(donor: ServerId, transactions: TransactionSet)
  | gave_up(epoch: Epoch, holdup: Holdup)
  // A server's.
  | promoted(reign: Reign, history: TransactionSet)
  | rewired(reign: Reign)
  | set_aside(strays: Strays)
  | refused_rebuild
  | rebuilt(reign: Reign, quarantined: Strays)

// Why a failover hasn't finished.
pub type Holdup =
  | too_few_barred(barred: Int)
  | still_collecting
  | about_to_choose
  | turn_ended
  | nobody_fit(standings: List<Standing>)
  | gaps_unfilled(missing: TransactionSet)
  | promotion_unconfirmed(successor: ServerId)
  | leader_stopped
