// The rules that a database server follows. It saves its state before it sends anything.
import ./events { Event }
import ./layout { Layout, Reign, ServerId, first_reign }
import ./messages { Message, ToServer }
import ./succession { Report, Strays }
import ./transactions { Epoch, Transaction, TransactionSet }

pub type Server {
  pub readonly id: ServerId,
  pub readonly layout: Layout,
  pub readonly reign: Reign = first_reign,  // The last one that it led or joined.
  pub readonly barrier: Epoch = 0,  // It has promised to ignore any primary from before this epoch.
  pub readonly set_aside_in: Epoch? = none,  // The reign that its strays kept it out of.
  pub readonly held: TransactionSet = TransactionSet(),
  pub readonly inherited: TransactionSet = TransactionSet(),  // What its reign began with.
  // What it stored while following the primary that wrote it, or wrote itself. Only these count
  // toward an acknowledgment. It only names writes, so one that's quarantined stays in it.
  pub readonly firsthand: TransactionSet = TransactionSet(),
  // Writes that bypassed the primary. They're kept out of `held`, so that nothing can copy them.
  pub readonly local_writes: Int = 0,
  pub readonly awaits_rebuild: Bool = false,  // An operator has asked for one.
  // The strays that its rebuilds took from it, for a person to look at. No node reads them.
  pub readonly quarantine: Strays = Strays { local_writes: 0, abandoned: TransactionSet() },
  pub readonly receipts: List<TransactionSet>,  // What each server is known to hold firsthand.
  // What it has told clients is safe.
  pub readonly acknowledged: TransactionSet = TransactionSet(),
  last_number: Int = 0,
  has_just_restarted: Bool = false,
}
  claim @id < @receipts.size == @layout.server_count() and @reign.epoch <= @barrier
  claim @held.includes(@inherited)
  claim every t: Transaction {
    if @firsthand.has(t) {
      @held.has(t) or (@quarantine.abandoned.has(t) and t.epoch < @reign.epoch)
    }
  }
  claim every t: Transaction {
    if @firsthand.has(t) { t.epoch <= @reign.epoch }
  }

  // A server that's marked as never promotable is never the primary.
  claim if @reign.primary == @id { @layout.is_promotable[@id] }

  // A primary has no local writes until it's barred, and a server that's set aside is barred.
  claim @local_writes >= 0
  claim if @reign.primary == @id and @barrier == @reign.epoch { @local_writes == 0 }
  claim if @set_aside_in is not none { @barrier > @reign.epoch }

  // A request for a rebuild doesn't outlive its reason, to catch some later stray.
  claim if @awaits_rebuild { @set_aside_in is not none or @local_writes > 0 }

  // A write is only acknowledged with a receipt from the primary and from each of its acks.
  claim every t: Transaction {
    if @acknowledged.has(t) { receipt_count(@receipts, t) > @layout.acks }
  }

pub spec fn receipt_count(receipts: [TransactionSet], t: Transaction) -> Int {
  receipts.count(receipt => receipt.has(t))
}

pub spec fn Server.keeps(self, t: Transaction) -> Bool {
  @held.has(t) or @quarantine.abandoned.has(t)
}

// Nothing is ever erased, the quarantine only grows, and what it has told a client can't be taken
// back.
pub spec fn Server.keeps_all_of(self, before: Server) -> Bool {
  every t: Transaction {
    if before.held.has(t) { @keeps(t) }
  }
    and @local_writes + @quarantine.local_writes
      >= before.local_writes + before.quarantine.local_writes
    and @quarantine.abandoned.includes(before.quarantine.abandoned)
    and @quarantine.local_writes >= before.quarantine.local_writes
    and @firsthand.includes(before.firsthand)
    and @acknowledged.includes(before.acknowledged)
}

// What no step of a server can undo.
pub spec fn Server.follows_from(self, before: Server) -> Bool {
  @id == before.id
    and @layout == before.layout
    and @keeps_all_of(before)
    // It takes no strays into a new reign, and is only promoted if it had none.
    and (@reign == before.reign or @is_within(@inherited))
    and (@reign == before.reign or @reign.primary != @id or before.is_within(@inherited))
    // Within a reign it holds on to every write, and gains only that reign's.
    and (@reign != before.reign or @held.includes(before.held))
    and every t: Transaction {
      if @reign == before.reign and @held.has(t) { before.held.has(t) or t.epoch == @reign.epoch }
    }
    // A request lasts until it's rebuilt, rewired or promoted.
    and (@awaits_rebuild
      or not before.awaits_rebuild
      or @reign != before.reign
      or @quarantine.local_writes > before.quarantine.local_writes)
    // It never goes back to an earlier reign, or to an id that it has used.
    and (@reign.epoch > before.reign.epoch
      or (@reign == before.reign and @last_number >= before.last_number))
    // It keeps its promise, and stores nothing more for a primary that it's barred from.
    and @barrier >= before.barrier
    and every t: Transaction {
      if @firsthand.has(t) { before.firsthand.has(t) or t.epoch >= before.barrier }
    }
}

// It has no strays, by this history.
pub spec fn Server.is_within(self, history: TransactionSet) -> Bool {
  @local_writes == 0 and history.includes(@held)
}

// Its writes all stay where they were, unless this message from a primary rebuilt it.
pub spec fn Server.has_quarantine_from(self, before: Server, message: ToServer?) -> Bool {
  (@quarantine == before.quarantine
      and @held.includes(before.held)
      and @local_writes >= before.local_writes)
    or (@is_rebuild_of(before) and match message {
      some(:welcome(reign, _)) => @reign == reign
      some(:replicate(epoch, _)) => @reign.epoch == epoch
      else => false
    })
}

// It was due to be rebuilt, and is now a replica of a primary that it wasn't barred from. Just its
// local writes have gone into quarantine, and what a new primary began without.
spec fn Server.is_rebuild_of(self, before: Server) -> Bool {
  (before.awaits_rebuild or (@layout.auto_rebuild and before.local_writes == 0))
    and @reign.primary != @id
    and @reign.epoch >= before.barrier
    and @local_writes == 0
    and @quarantine.local_writes == before.quarantine.local_writes + before.local_writes
    and every t: Transaction {
      @quarantine.abandoned.has(t)
        == (before.quarantine.abandoned.has(t)
          or (@reign != before.reign and before.held.has(t) and not @inherited.has(t)))
    }
}

// Its reign is the same as before, or the one that this message told it of.
pub spec fn Server.has_reign_from(self, before: Server, message: ToServer?) -> Bool {
  (@reign == before.reign and @inherited == before.inherited)
    or (message is some(:promote(reign, history, _)) and @reign == reign and @inherited == history)
    or (message is some(:welcome(reign, history)) and @reign == reign and @inherited == history)
}

// Its promise is the same as before, or the one that this message asked for.
pub spec fn Server.has_barrier_from(self, before: Server, message: ToServer?) -> Bool {
  @barrier == before.barrier or match message {
    some(:bar(_, epoch)) => @barrier == epoch
    some(:follow(reign) | :promote(reign, _, _) | :welcome(reign, _)) => @barrier == reign.epoch
    else => false
  }
}

// Each write that it holds is an old one, one that this message carried, or a client's new one.
pub spec fn Server.has_writes_from(self, before: Server, message: ToServer?) -> Bool {
  every t: Transaction {
    if @held.has(t) and not before.held.has(t) {
      if message is some(body) { body.carries(t) } else { before.would_write(t) and @has_used(t) }
    }
  }
}

// It's the primary, and this is the id of the next write that it takes from a client.
pub spec fn Server.would_write(self, t: Transaction) -> Bool {
  @is_primary() and t.epoch == @reign.epoch and t.number == @last_number + 1
}

// It's past the point where it could give a write this id.
pub spec fn Server.has_used(self, t: Transaction) -> Bool {
  t.epoch < @reign.epoch or (t.epoch == @reign.epoch and t.number <= @last_number)
}

// Each of its receipts is an old one, its own, or the one in this message.
pub spec fn Server.has_receipts_from(self, before: Server, message: ToServer?) -> Bool {
  every server in 0..min(@receipts.size, before.receipts.size) {
    every t: Transaction {
      if @receipts[server].has(t) {
        before.receipts[server].has(t)
          or (server == @id and @firsthand.has(t))
          or (message is some(:stored(sender, stored)) and sender == server and stored.has(t))
      }
    }
  }
}

pub spec fn Server.may_send(self, message: Message) -> Bool {
  @may_say(message) and every t: Transaction {
    if message.carries(t) { @held.has(t) }
  }
}

// It speaks only for itself, and only says what's so.
spec fn Server.may_say(self, message: Message) -> Bool {
  match message {
    :to_server(_, :stored(sender, stored)) => sender == @id and stored == @firsthand
    :to_server(_, :welcome(reign, history)) => reign == @reign and history == @inherited
    :to_server(_, :bar(_, _) | :promote(_, _, _) | :follow(_)) => false
    :to_monitor(_, :status(_, reign, _, _)) => reign == @reign
    :to_monitor(_, :down_vote(_) | :support(_, _)) => false
    :to_monitor(_, :barred(sender, epoch, report)) => {
      sender == @id
        and epoch == @barrier
        and report.held == @held
        and report.local_writes == @local_writes
        and report.reign_epoch == @reign.epoch
    }
    else => true
  }
}

// All that the cluster's proof needs of one step, which may have been set off by a message.
pub spec fn Server.is_step_from(self, before: Server, cause: ToServer?, sent: [Message]) -> Bool {
  @follows_from(before)
    and @has_reign_from(before, cause)
    and @has_barrier_from(before, cause)
    and @has_writes_from(before, cause)
    and @has_quarantine_from(before, cause)
    and @has_receipts_from(before, cause)
    and every message in sent { @may_send(message) }
}

pub fn Server.new(id: ServerId, layout: Layout) -> Server {
  require id < layout.server_count()
  claim result.id == id and result.layout == layout and result.reign == first_reign
  claim result.barrier == 0 and not result.awaits_rebuild
  claim every t: Transaction { not result.keeps(t) }
  claim every receipt in result.receipts {
    every t: Transaction { not receipt.has(t) }
  }

  Server { id, layout, receipts: List.filled(layout.server_count(), TransactionSet()) }
}

pub fn Server.is_barred(self) -> Bool { @barrier > @reign.epoch }

// Whether it takes itself for the primary. It may have been replaced without hearing of it.
pub fn Server.is_primary(self) -> Bool { @reign.primary == @id and not @is_barred() }

// Whether it's in this primary's reign, and hasn't been barred from it.
pub fn Server.is_beneath(self, primary: Server) -> Bool {
  @reign == primary.reign and not @is_barred()
}

pub fn Server.takes_writes(self) -> Bool { @is_primary() and not @has_just_restarted }

// A primary may have been replaced while it was down, and any write would then be a stray. So it
// takes none until a replica answers it.
pub fn Server.restart(edit self) {
  claim @is_step_from(old self, none, [])

  @has_just_restarted = true
}

// A client's write.
pub fn Server.write(edit self) -> List<Message> {
  claim @is_step_from(old self, none, result)

  // A primary that takes writes stores this one under its next id, and sends no other.
  claim every t: Transaction {
    if (old self).takes_writes() and (old self).would_write(t) { @held.has(t) }
  }

  claim every message in result {
    every t: Transaction { message.carries(t) == (old self).would_write(t) }
  }

  if not @takes_writes() { return [] }

  @last_number += 1
  var writes = TransactionSet()
  writes.add(Transaction { epoch: @reign.epoch, number: @last_number })
  @store(writes)
  add_receipt(edit @receipts, @id, writes)
  @others().map(other => :to_server(other, :replicate(@reign.epoch, writes)))
}

// Someone writes straight to this server. On a primary, that's just an ordinary write.
pub fn Server.write_locally(edit self) -> List<Message> {
  claim @is_step_from(old self, none, result)

  // Anywhere else it's a stray, which is counted and goes no further.
  claim if not (old self).is_primary() {
    @local_writes == old @local_writes + 1 and @held == old @held and result.is_empty()
  }

  if @is_primary() { return @write() }

  @local_writes += 1
  []
}

// An operator's request. Nothing moves until the server hears from a primary.
pub fn Server.request_rebuild(edit self, edit log: List<Event>) {
  claim @is_step_from(old self, none, [])
  claim @awaits_rebuild == (@set_aside_in is not none or @local_writes > 0)

  if @set_aside_in is none and @local_writes == 0 {
    log.push(:refused_rebuild)
    return
  }

  @awaits_rebuild = true
}

// A primary sends each replica whatever it has no receipt for.
pub fn Server.heartbeat(self) -> List<Message> {
  claim every message in result { @may_send(message) }

  if not @is_primary() { return [] }

  writes = @firsthand.of_epoch(@reign.epoch)
  @others()
    .map(other => :to_server(other, :replicate(@reign.epoch, writes.without(@receipts[other]))))
}

pub fn Server.receive(edit self, message: ToServer, edit log: List<Event>) -> List<Message> {
  claim @is_step_from(old self, message, result)

  match message {
    :replicate(epoch, writes) => {
      if epoch != @reign.epoch or @is_barred() { return [] }
      if @awaits_rebuild {
        // All else that it holds came from this primary.
        @rebuild(Strays { local_writes: @local_writes, abandoned: TransactionSet() }, edit log)
      }

      @store(writes)
      [:to_server(@reign.primary, :stored(@id, @firsthand))]
    }
    :stored(replica, firsthand) => {
      if @is_primary() { @note_receipt(replica, firsthand) }
      []
    }
    :probe(monitor, sent_at) => [:to_monitor(monitor, :status(@id, @reign, @barrier, sent_at))]
    :bar(leader, epoch) => {
      if epoch < @barrier { return [] }
      @barrier = epoch
      [:to_monitor(leader, :barred(@id, epoch, @report()))]
    }
    :fetch(leader, wanted) => [:to_monitor(leader, :supplied(@id, @held.shared_with(wanted)))]
    :promote(reign, history, fill) => {
      if @accepts_promotion(reign, history, fill) { @enter(reign, history, fill, edit log) }
      []
    }
    :follow(reign) => {
      if not @is_open_to(reign) { return [] }
      @barrier = reign.epoch
      [:to_server(reign.primary, :join(@id))]
    }
    :join(replica) => if @is_primary() {
      [:to_server(replica, :welcome(@reign, @inherited))]
    } else {
      []
    }
    :welcome(reign, inherited) => {
      if @is_open_to(reign) and reign.primary != @id {
        @enter(reign, inherited, inherited, edit log)
      }

      []
    }
  }
}

fn Server.report(self) -> Report {
  Report { reign_epoch: @reign.epoch, held: @held, local_writes: @local_writes }
}

// What it holds beyond a primary's history, if anything.
pub fn Server.strays(self, history: TransactionSet) -> Strays? {
  claim (result is none) == (@local_writes == 0 and history.includes(@held))

  @report().strays(history)
}

// Whether this reign is new to it, and no promise rules it out. It only tries again for one that it
// was set aside in if a rebuild would let it in.
fn Server.is_open_to(self, reign: Reign) -> Bool {
  reign.epoch > @reign.epoch
    and reign.epoch >= @barrier
    and (@set_aside_in != reign.epoch or @accepts_rebuild(reign))
}

// A rebuild copies from another server, so its own promotion won't do. Local writes always need an
// operator.
fn Server.accepts_rebuild(self, reign: Reign) -> Bool {
  reign.primary != @id and (@awaits_rebuild or (@layout.auto_rebuild and @local_writes == 0))
}

// A server doesn't take the leader's word for what it can check itself.
fn Server.accepts_promotion(
  self,
  reign: Reign,
  history: TransactionSet,
  fill: TransactionSet,
) -> Bool {
  reign.primary == @id
    and @is_open_to(reign)
    and @layout.is_promotable[@id]
    and fill.has_all(history.without(@held))
}

// Leads or joins a reign. With strays, it's rebuilt as it joins, or else is set aside. They're
// looked for again here, since a local write may have come after the report. `inherited` only names
// writes, and `fill` carries them.
fn Server.enter(
  edit self,
  reign: Reign,
  inherited: TransactionSet,
  fill: TransactionSet,
  edit log: List<Event>,
) {
  require @is_open_to(reign) and (reign.primary != @id or @layout.is_promotable[@id])
  proved require every t: Transaction {
    if inherited.has(t) { @held.has(t) or fill.has(t) }
  }

  @barrier = reign.epoch
  found = @strays(inherited)
  if found is some(strays) and not @accepts_rebuild(reign) {
    @set_aside_in = reign.epoch
    log.push(:set_aside(strays))
    return
  }

  @reign = reign
  @set_aside_in = none
  @awaits_rebuild = false
  @held.add_all(fill.shared_with(inherited))
  @inherited = inherited
  @last_number = 0
  @has_just_restarted = false
  if found is some(strays) {
    @rebuild(strays, edit log)
  } else {
    log.push(if reign.primary == @id { :promoted(reign, inherited) } else { :rewired(reign) })
  }
}

// Moves its strays to the quarantine, once it follows the primary that they were found against.
fn Server.rebuild(edit self, strays: Strays, edit log: List<Event>) {
  proved require strays.local_writes == @local_writes
  proved require every t: Transaction {
    if strays.abandoned.has(t) {
      not @inherited.has(t) and (t.epoch < @reign.epoch or not @firsthand.has(t))
    }
  }

  @quarantine.abandoned.add_all(strays.abandoned)
  @quarantine.local_writes += strays.local_writes
  @held = @held.without(strays.abandoned)
  @local_writes = 0
  @awaits_rebuild = false
  log.push(:rebuilt(@reign, strays))
}

fn Server.others(self) -> List<ServerId> {
  List.filled_by(@layout.server_count() - 1, at => if at < @id { at } else { at + 1 })
}

fn Server.store(edit self, writes: TransactionSet) {
  require not @is_barred()

  current = writes.of_epoch(@reign.epoch)
  @held.add_all(current)
  @firsthand.add_all(current)
}

fn Server.note_receipt(edit self, replica: ServerId, firsthand: TransactionSet) {
  claim @is_step_from(old self, :stored(replica, firsthand), [])

  @has_just_restarted = false
  news = firsthand.of_epoch(@reign.epoch).without(@receipts[replica])
  add_receipt(edit @receipts, replica, news)
  for run in news.runs {
    for number in run.first..=run.last {
      write = Transaction { epoch: run.epoch, number }

      // One of the receipts is the primary's own.
      if @receipts.count(receipt => receipt.has(write)) > @layout.acks { @acknowledged.add(write) }
    }
  }
}

fn add_receipt(edit receipts: List<TransactionSet>, server: ServerId, writes: TransactionSet) {
  claim receipts.size == (old receipts).size
  claim every t: Transaction { receipt_count(receipts, t) >= receipt_count(old receipts, t) }
  claim every at in 0..receipts.size {
    every t: Transaction {
      receipts[at].has(t) == ((old receipts)[at].has(t) or (at == server and writes.has(t)))
    }
  }

  receipts[server].add_all(writes)
}
