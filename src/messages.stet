// All that nodes say to each other. Any message may be lost, late or repeated.
import ./layout { ServerId }
import ./transactions { Epoch, TransactionSet }

pub type Message = to_server(ServerId, ToServer)

pub type ToServer =
  // A primary's own writes. With none, it's a heartbeat, which is answered all the same.
  | replicate(epoch: Epoch, writes: TransactionSet)
  // A replica's receipt, for all that it has ever stored firsthand.
  | stored(replica: ServerId, firsthand: TransactionSet)
