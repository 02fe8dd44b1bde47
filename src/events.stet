// What a node did and why. These are only for people to read, and no node acts on one.
import ./layout { Reign }
import ./succession { Strays }
import ./transactions { TransactionSet }

pub type Event =
  | promoted(reign: Reign, history: TransactionSet)
  | rewired(reign: Reign)
  | set_aside(strays: Strays)
