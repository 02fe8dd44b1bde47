// The rules that a database server follows. It saves its state before it sends anything.
import ./events { Event }
import ./layout { Layout, Reign, ServerId, first_reign }
import ./messages { Message, ToMonitor, ToServer }
import ./succession { Report, Strays }
import ./transactions { Epoch, Transaction, TransactionSet }

// Why a server couldn't join a reign.
pub data Exclusion { epoch: Epoch, strays: Strays }

pub type Server {
  pub readonly id: ServerId,
  pub readonly layout: Layout,
  pub readonly reign: Reign = first_reign,  // The last one that it led or joined.
  pub readonly barrier: Epoch = 0,  // It has promised to ignore any primary from before this epoch.
  pub readonly exclusion: Exclusion? = none,
  pub readonly held: TransactionSet = TransactionSet(),
  pub readonly inherited: TransactionSet = TransactionSet(),  // What its reign began with.
  // What it stored while following the primary that wrote it, or wrote itself. Only these count
  // toward an acknowledgment.
  pub readonly firsthand: TransactionSet = TransactionSet(),
  // Writes that bypassed the primary. They're kept out of `held`, so that nothing can copy them.
  pub readonly local_writes: Int = 0,
  pub readonly receipts: List<TransactionSet>,  // What each server is known to hold firsthand.
  // What it has told clients is safe.
  pub readonly acknowledged: TransactionSet = TransactionSet(),
  last_number: Int = 0,
  has_just_restarted: Bool = false,
}

pub fn Server.new(id: ServerId, layout: Layout) -> Server {
  Server { id, layout, receipts: List.filled(layout.server_count(), TransactionSet()) }
}

pub fn Server.is_barred(self) -> Bool { @barrier > @reign.epoch }

// Whether it takes itself for the primary. It may have been replaced without hearing of it.
pub fn Server.is_primary(self) -> Bool { @reign.primary == @id and not @is_barred() }

pub fn Server.takes_writes(self) -> Bool { @is_primary() and not @has_just_restarted }

// A primary may have been replaced while it was down, and any write would then be a stray. So it
// takes none until a replica answers it.
pub fn Server.restart(edit self) { @has_just_restarted = true }

// A client's write.
pub fn Server.write(edit self) -> List<Message> {
  if not @takes_writes() { return [] }

  @last_number += 1
  var writes = TransactionSet()
  writes.add(Transaction { epoch: @reign.epoch, number: @last_number })
  @store(writes)
  @receipts[@id].add_all(writes)
  @others().map(other => :to_server(other, :replicate(@reign.epoch, writes)))
}

// Someone writes straight to this server. On a primary, that's just an ordinary write.
pub fn Server.write_locally(edit self) -> List<Message> {
  if @is_primary() { return @write() }

  @local_writes += 1
  []
}

// A primary sends each replica whatever it has no receipt for.
pub fn Server.heartbeat(self) -> List<Message> {
  if not @is_primary() { return [] }

  writes = @firsthand.of_epoch(@reign.epoch)
  @others()
    .map(other => :to_server(other, :replicate(@reign.epoch, writes.without(@receipts[other]))))
}

pub fn Server.receive(edit self, message: ToServer, edit log: List<Event>) -> List<Message> {
  match message {
    :replicate(epoch, writes) => {
      if epoch != @reign.epoch or @is_barred() { return [] }
      @store(writes)
      [:to_server(@reign.primary, :stored(@id, @firsthand))]
    }
    :stored(replica, firsthand) => {
      if @is_primary() { @note_receipt(replica, firsthand) }
      []
    }
    :probe(monitor) => [:to_monitor(monitor, @status())]
    :bar(leader, epoch) => {
      if epoch < @barrier { return [] }
      @barrier = epoch
      [:to_monitor(leader, :barred(@id, epoch, @report()))]
    }
    :fetch(leader, wanted) => [:to_monitor(leader, :supplied(@id, @held.shared_with(wanted)))]
    :promote(reign, history, fill) => {
      if @accepts_promotion(reign, history, fill) { @enter(reign, history, edit log) }
      []
    }
    :follow(reign) => {
      if not @is_open_to(reign) { return [] }
      @barrier = reign.epoch
      [:to_server(reign.primary, :join(@id))]
    }
    :join(replica) => if @is_primary() {
      [:to_server(replica, :welcome(@reign, @inherited))]
    } else {
      []
    }
    :welcome(reign, inherited) => {
      if @is_open_to(reign) and reign.primary != @id { @enter(reign, inherited, edit log) }
      []
    }
  }
}

fn Server.status(self) -> ToMonitor { :status(@id, @reign, @barrier) }

fn Server.report(self) -> Report {
  Report { reign_epoch: @reign.epoch, held: @held, local_writes: @local_writes }
}

// Whether this reign is new to it, and no promise rules it out.
fn Server.is_open_to(self, reign: Reign) -> Bool {
  reign.epoch > @reign.epoch and reign.epoch >= @barrier and @exclusion?.epoch != reign.epoch
}

// A server doesn't take the leader's word for what it can check itself.
fn Server.accepts_promotion(
  self,
  reign: Reign,
  history: TransactionSet,
  fill: TransactionSet,
) -> Bool {
  @is_open_to(reign) and @layout.is_promotable[@id] and fill.has_all(history.without(@held))
}

// Leads or joins a reign, or else is set aside. Strays are looked for again here, since a local
// write may have come after the report.
fn Server.enter(edit self, reign: Reign, inherited: TransactionSet, edit log: List<Event>) {
  @barrier = reign.epoch
  if @report().strays(inherited) is some(strays) {
    @exclusion = Exclusion { epoch: reign.epoch, strays }
    log.push(:set_aside(strays))
    return
  }

  @reign = reign
  @exclusion = none
  @held = inherited
  @inherited = inherited
  @last_number = 0
  @has_just_restarted = false
  log.push(if reign.primary == @id { :promoted(reign, inherited) } else { :rewired(reign) })
}

fn Server.others(self) -> List<ServerId> {
  List.filled_by(@layout.server_count() - 1, at => if at < @id { at } else { at + 1 })
}

fn Server.store(edit self, writes: TransactionSet) {
  current = writes.of_epoch(@reign.epoch)
  @held.add_all(current)
  @firsthand.add_all(current)
}

fn Server.note_receipt(edit self, replica: ServerId, firsthand: TransactionSet) {
  @has_just_restarted = false
  news = firsthand.of_epoch(@reign.epoch).without(@receipts[replica])
  @receipts[replica].add_all(news)
  for run in news.runs {
    for number in run.first..=run.last {
      write = Transaction { epoch: run.epoch, number }

      // One of the receipts is the primary's own.
      if @receipts.count(receipt => receipt.has(write)) > @layout.acks { @acknowledged.add(write) }
    }
  }
}
