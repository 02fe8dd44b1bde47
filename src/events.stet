// What a node did and why. These are only for people to read, and no node acts on one.
import ./layout { Reign, ServerId }
import ./succession { Plan, Report, Standing, Strays }
import ./transactions { TransactionSet }

pub type Event =
  // A leader's.
  | barred(server: ServerId, report: Report)
  | chose(plan: Plan, standings: List<Standing>)
  | fetched(donor: ServerId, transactions: TransactionSet)
  // A server's.
  | promoted(reign: Reign, history: TransactionSet)
  | rewired(reign: Reign)
  | set_aside(strays: Strays)

// What a failover is waiting for.
pub type Holdup =
  | too_few_barred(barred: Int)
  | nobody_fit(standings: List<Standing>)
  | gaps_unfilled(missing: TransactionSet)
  | successor_silent(successor: ServerId)
