// The rules that a database server follows. It saves its state before it sends anything.
import ./layout { Layout, Reign, ServerId, first_reign }
import ./messages { Message, ToServer }
import ./transactions { Transaction, TransactionSet }

pub type Server {
  pub readonly id: ServerId,
  pub readonly layout: Layout,
  pub readonly reign: Reign = first_reign,  // The last one that it led or joined.
  pub readonly held: TransactionSet = TransactionSet(),
  // What it stored while following the primary that wrote it, or wrote itself. Only these count
  // toward an acknowledgment.
  pub readonly firsthand: TransactionSet = TransactionSet(),
  // Writes that bypassed the primary. They're kept out of `held`, so that nothing can copy them.
  pub readonly local_writes: Int = 0,
  pub readonly receipts: List<TransactionSet>,  // What each server is known to hold firsthand.
  // What it has told clients is safe.
  pub readonly acknowledged: TransactionSet = TransactionSet(),
  last_number: Int = 0,
  has_just_restarted: Bool = false,
}

pub fn Server.new(id: ServerId, layout: Layout) -> Server {
  Server { id, layout, receipts: List.filled(layout.server_count(), TransactionSet()) }
}

pub fn Server.is_primary(self) -> Bool { @reign.primary == @id }

pub fn Server.takes_writes(self) -> Bool { @is_primary() and not @has_just_restarted }

// A primary may have been replaced while it was down, and any write would then be a stray. So it
// takes none until a replica answers it.
pub fn Server.restart(edit self) { @has_just_restarted = true }

// A client's write.
pub fn Server.write(edit self) -> List<Message> {
  if not @takes_writes() { return [] }

  @last_number += 1
  var writes = TransactionSet()
  writes.add(Transaction { epoch: @reign.epoch, number: @last_number })
  @store(writes)
  @receipts[@id].add_all(writes)
  @others().map(other => :to_server(other, :replicate(@reign.epoch, writes)))
}

// Someone writes straight to this server. On a primary, that's just an ordinary write.
pub fn Server.write_locally(edit self) -> List<Message> {
  if @is_primary() { return @write() }

  @local_writes += 1
  []
}

// A primary sends each replica whatever it has no receipt for.
pub fn Server.heartbeat(self) -> List<Message> {
  if not @is_primary() { return [] }

  writes = @firsthand.of_epoch(@reign.epoch)
  @others()
    .map(other => :to_server(other, :replicate(@reign.epoch, writes.without(@receipts[other]))))
}

pub fn Server.receive(edit self, message: ToServer) -> List<Message> {
  match message {
    :replicate(epoch, writes) => {
      if epoch != @reign.epoch { return [] }
      @store(writes)
      [:to_server(@reign.primary, :stored(@id, @firsthand))]
    }
    :stored(replica, firsthand) => {
      if @is_primary() { @note_receipt(replica, firsthand) }
      []
    }
  }
}

fn Server.others(self) -> List<ServerId> {
  List.filled_by(@layout.server_count() - 1, at => if at < @id { at } else { at + 1 })
}

fn Server.store(edit self, writes: TransactionSet) {
  current = writes.of_epoch(@reign.epoch)
  @held.add_all(current)
  @firsthand.add_all(current)
}

fn Server.note_receipt(edit self, replica: ServerId, firsthand: TransactionSet) {
  @has_just_restarted = false
  news = firsthand.of_epoch(@reign.epoch).without(@receipts[replica])
  @receipts[replica].add_all(news)
  for run in news.runs {
    for number in run.first..=run.last {
      write = Transaction { epoch: run.epoch, number }

      // One of the receipts is the primary's own.
      if @receipts.count(receipt => receipt.has(write)) > @layout.acks { @acknowledged.add(write) }
    }
  }
}
