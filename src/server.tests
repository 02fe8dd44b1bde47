import ./helpers { layout_of, set_of }

fn new_servers(layout: Layout) -> List<Server> {
  List.filled_by(layout.server_count(), id => Server(id, layout))
}

fn Server.tell(edit self, message: ToServer) -> ignorable List<Message> {
  var log = List<Event>()
  @receive(message, edit log)
}

// Delivers these and all the answers to them, but only to the servers in `reached`.
fn deliver(edit servers: List<Server>, messages: [Message], reached: [ServerId]) {
  for message in messages {
    if message is :to_server(to, body) and reached.has(to) {
      answers = servers[to].tell(body)
      deliver(edit servers, answers, reached)
    }
  }
}

fn write(edit servers: List<Server>, primary: ServerId, reached: [ServerId]) {
  messages = servers[primary].write()
  deliver(edit servers, messages, reached)
}

test "a write is acknowledged once enough replicas hold it" {
  var servers = new_servers(layout_of(4, acks: 2))
  write(edit servers, 0, reached: [0, 1])
  write(edit servers, 0, reached: [0, 1, 3])
  expect servers[0].held == set_of([1, 2])
  expect servers[0].acknowledged == set_of([2])
}

test "a repeated receipt counts once" {
  var servers = new_servers(layout_of(3, acks: 2))
  messages = servers[0].write()
  deliver(edit servers, messages + messages, reached: [0, 1])
  expect servers[0].acknowledged.is_empty()
}

test "a heartbeat mends the gaps that lost messages left" {
  var servers = new_servers(layout_of(2))
  write(edit servers, 0, reached: [])
  write(edit servers, 0, reached: [0, 1])
  expect servers[1].held == set_of([2])
  deliver(edit servers, servers[0].heartbeat(), reached: [0, 1])
  expect servers[0].acknowledged == set_of([1, 2])
}

test "a restarted primary takes no writes until a replica answers" {
  var servers = new_servers(layout_of(2))
  servers[0].restart()
  expect servers[0].write().is_empty()
  deliver(edit servers, servers[0].heartbeat(), reached: [0, 1])
  expect servers[0].takes_writes()
}

test "a restarted primary goes on numbering its writes from where it stopped" {
  var servers = new_servers(layout_of(2))
  write(edit servers, 0, reached: [0, 1])
  servers[0].restart()
  deliver(edit servers, servers[0].heartbeat(), reached: [0, 1])
  expect servers[0].write() == [:to_server(1, :replicate(0, set_of([2])))]
}

test "a primary remembers what it acknowledged through a restart, a bar and a new reign" {
  var servers = new_servers(layout_of(2))
  write(edit servers, 0, reached: [0, 1])
  servers[0].restart()
  servers[0].tell(:bar(0, 1))
  servers[0].tell(:welcome(second_reign, set_of([1])))
  expect servers[0].reign == second_reign and servers[0].acknowledged == set_of([1])
}

test "a replica refuses clients, and keeps a local write apart" {
  var replica = Server(1, layout_of(2))
  expect replica.write().is_empty() and replica.write_locally().is_empty()
  expect replica.held.is_empty() and replica.local_writes == 1
}

const second_reign = Reign { epoch: 1, primary: 1 }

test "a barred replica reports what it holds, and takes no more from the old primary" {
  var servers = new_servers(layout_of(2))
  write(edit servers, 0, reached: [0, 1])
  report = Report { reign_epoch: 0, held: set_of([1]), local_writes: 0 }
  expect servers[1].tell(:bar(2, 1)) == [:to_monitor(2, :barred(1, 1, report))]

  servers[1].restart()
  write(edit servers, 0, reached: [0, 1])
  expect servers[1].held == set_of([1]) and servers[0].acknowledged == set_of([1])
}

test "a barred primary takes no more writes" {
  var primary = Server(0, layout_of(2))
  primary.tell(:bar(0, 1))
  expect primary.write().is_empty() and primary.heartbeat().is_empty()
}

test "a donor supplies only what it holds" {
  var servers = new_servers(layout_of(2))
  write(edit servers, 0, reached: [1])
  expect servers[1].tell(:fetch(0, set_of([1, 2]))) == [:to_monitor(0, :supplied(1, set_of([1])))]
}

test "a candidate takes office only with its gaps filled" {
  var candidate = Server(1, layout_of(2))
  is_barred = each(false, true)
  if is_barred { candidate.tell(:bar(0, 1)) }
  candidate.tell(:promote(second_reign, set_of([1, 2]), set_of([1])))
  expect not candidate.is_primary() and candidate.held.is_empty()
  candidate.tell(:promote(second_reign, set_of([1, 2]), set_of([1, 2])))
  expect candidate.takes_writes() and candidate.held == set_of([1, 2])

  // Hearing it again doesn't undo the writes since.
  _ = candidate.write()
  candidate.tell(:promote(second_reign, set_of([1, 2]), set_of([1, 2])))
  expect candidate.held.text() == "e0:1-2 e1:1" and candidate.is_primary()
}

test "a candidate takes nothing from a fill that's outside its history" {
  var candidate = Server(1, layout_of(2))
  candidate.tell(:promote(second_reign, set_of([1]), set_of([1, 2])))
  expect candidate.is_primary() and candidate.held == set_of([1])
}

type Obstacle = later_failover | local_write | never_promotable

test "a candidate refuses a promotion that it isn't fit for" {
  obstacle = each(Obstacle.all)
  var candidate =
    Server(1, Layout { ..layout_of(2), is_promotable: [true, obstacle != :never_promotable] })
  if obstacle == :later_failover { candidate.tell(:bar(0, 2)) }
  if obstacle == :local_write { _ = candidate.write_locally() }
  candidate.tell(:promote(second_reign, set_of([]), set_of([])))
  expect candidate.reign == first_reign
}

test "a replica joins the successor and catches up, and one with strays is set aside" {
  var servers = new_servers(layout_of(4))
  write(edit servers, 0, reached: [0, 1])
  write(edit servers, 0, reached: [])
  _ = servers[3].write_locally()
  servers[1].tell(:promote(second_reign, set_of([1]), set_of([])))
  everyone: List<ServerId> = [0, 1, 2, 3]
  deliver(edit servers, everyone.map(id => :to_server(id, :follow(second_reign))), everyone)
  write(edit servers, 1, everyone)

  expect servers[2].reign == second_reign and servers[2].held.text() == "e0:1 e1:1"
  expect servers[1].acknowledged == set_of([1], epoch: 1)
  expect servers[0].set_aside_in == 1 and servers[3].set_aside_in == 1
  expect servers[0].strays(servers[1].held) == Strays { local_writes: 0, abandoned: set_of([2]) }
  expect servers[0].held == set_of([1, 2]) and not servers[0].is_primary()
  expect servers[3].strays(servers[1].held) == Strays { local_writes: 1, abandoned: set_of([]) }
}

test "a heartbeat resends only what a replica has no receipt for" {
  var servers = new_servers(layout_of(3))
  write(edit servers, 0, reached: [0, 1])
  expect servers[0].heartbeat()
    == [:to_server(1, :replicate(0, set_of([]))), :to_server(2, :replicate(0, set_of([1])))]
}

test "a write straight on the primary is an ordinary write" {
  var primary = Server(0, layout_of(2))
  expect primary.write_locally() == [:to_server(1, :replicate(0, set_of([1])))]
  expect primary.local_writes == 0
}

test "a bar is answered again, in case the report was lost, until there's a later one" {
  var replica = Server(1, layout_of(2))
  answer = replica.tell(:bar(0, 1))
  expect answer.size == 1 and replica.tell(:bar(0, 1)) == answer
  replica.tell(:bar(1, 2))
  expect replica.tell(:bar(0, 1)).is_empty()
}

test "a barred primary acknowledges nothing more, and welcomes nobody" {
  var primary = Server(0, layout_of(2))
  _ = primary.write()
  primary.tell(:bar(0, 1))
  primary.tell(:stored(1, set_of([1])))
  expect primary.acknowledged.is_empty() and primary.tell(:join(1)).is_empty()
}

test "a replica leaves its old primary as soon as it's told of a new one" {
  var replica = Server(2, layout_of(3))
  expect replica.tell(:follow(second_reign)) == [:to_server(1, :join(2))]
  expect replica.tell(:replicate(0, set_of([1]))).is_empty() and replica.held.is_empty()
}

test "a donor supplies what it inherited too" {
  var replica = Server(2, layout_of(3))
  replica.tell(:welcome(second_reign, set_of([1])))
  expect replica.tell(:fetch(0, set_of([1]))) == [:to_monitor(0, :supplied(2, set_of([1])))]
}

test "a restarted primary that's chosen again takes writes at once, and numbers them from 1" {
  var primary = Server(0, layout_of(2))
  _ = primary.write()
  primary.restart()
  primary.tell(:promote(Reign { epoch: 1, primary: 0 }, set_of([1]), set_of([])))
  expect primary.write() == [:to_server(1, :replicate(1, set_of([1], epoch: 1)))]
}

test "a server that was set aside rejoins only a primary that holds all that it does" {
  var server = Server(0, layout_of(3))
  _ = server.write()
  server.tell(:welcome(second_reign, set_of([])))
  expect server.set_aside_in == 1 and server.tell(:follow(second_reign)).is_empty()

  third_reign = Reign { epoch: 2, primary: 2 }
  server.tell(:welcome(third_reign, set_of([1])))
  expect server.reign == third_reign and server.set_aside_in is none
}

// The first primary, which made two writes. The second reign began with only the first.
fn set_aside_primary() -> Server {
  var server = Server(0, layout_of(3))
  for _ in 0..2 { _ = server.write() }
  server.tell(:welcome(second_reign, set_of([1])))
  server
}

fn Server.ask(edit self) -> ignorable List<Event> {
  var log = List<Event>()
  @request_rebuild(edit log)
  log
}

fn Server.events_on(edit self, message: ToServer) -> List<Event> {
  var log = List<Event>()
  _ = @receive(message, edit log)
  log
}

test "a server refuses a rebuild unless it's set aside or has local writes" {
  var server = Server(each(0, 1), layout_of(2))
  if each(false, true) { server.tell(:bar(0, 1)) }
  expect server.ask() == [:refused_rebuild] and not server.awaits_rebuild
}

test "a waiting server reports and supplies all that it holds, and waits on after a restart" {
  var server = set_aside_primary()
  expect server.ask().is_empty() and server.ask().is_empty()
  server.restart()
  report = Report { reign_epoch: 0, held: set_of([1, 2]), local_writes: 0 }
  expect server.tell(:bar(0, 2)) == [:to_monitor(0, :barred(0, 2, report))]
  expect server.tell(:fetch(0, set_of([2]))) == [:to_monitor(0, :supplied(0, set_of([2])))]
  expect server.awaits_rebuild
}

test "a request ends if the server is rewired or promoted without a rebuild" {
  var server = set_aside_primary()
  server.ask()
  history = set_of([1, 2])
  reign = Reign { epoch: 2, primary: each(0, 2) }
  if reign.primary == server.id {
    expect server.events_on(:promote(reign, history, set_of([]))) == [:promoted(reign, history)]
  } else {
    expect server.events_on(:welcome(reign, history)) == [:rewired(reign)]
  }

  expect not server.awaits_rebuild
}

test "a rebuild quarantines all the strays that a server has by then, and it's a replica again" {
  var server = set_aside_primary()
  server.ask()
  _ = server.write_locally()
  expect server.tell(:follow(second_reign)) == [:to_server(1, :join(0))]

  strays = Strays { local_writes: 1, abandoned: set_of([2]) }
  expect server.events_on(:welcome(second_reign, set_of([1]))) == [:rebuilt(second_reign, strays)]
  expect server.events_on(:welcome(second_reign, set_of([1]))).is_empty()
  server.restart()
  expect server.quarantine == strays and server.held == set_of([1]) and server.local_writes == 0
  expect not server.is_barred() and server.ask() == [:refused_rebuild]
}

fn rebuilt_primary() -> Server {
  var server = set_aside_primary()
  server.ask()
  server.tell(:welcome(second_reign, set_of([1])))
  server
}

test "a quarantined write isn't reported or supplied, even to fill the server's own gaps" {
  var server = rebuilt_primary()
  report = Report { reign_epoch: 1, held: set_of([1]), local_writes: 0 }
  expect server.tell(:bar(0, 2)) == [:to_monitor(0, :barred(0, 2, report))]
  expect server.tell(:fetch(0, set_of([1, 2]))) == [:to_monitor(0, :supplied(0, set_of([1])))]
  server.tell(:promote(Reign { epoch: 2, primary: 0 }, set_of([1, 2]), set_of([])))
  expect not server.is_primary()
}

test "a quarantined write that a later primary holds comes back, and stays listed once" {
  var server = rebuilt_primary()
  server.tell(:welcome(Reign { epoch: 2, primary: 2 }, set_of([1, 2])))
  expect server.held == set_of([1, 2]) and server.quarantine.abandoned == set_of([2])

  // If it's left behind again, it's a stray again.
  welcome = ToServer.welcome(Reign { epoch: 3, primary: 1 }, set_of([1]))
  strays = Strays { local_writes: 0, abandoned: set_of([2]) }
  expect server.events_on(welcome) == [:set_aside(strays)]
  server.ask()
  server.tell(welcome)
  expect server.held == set_of([1]) and server.quarantine == strays
}

test "a late welcome doesn't rebuild a server beneath a primary that it's barred from" {
  var server = set_aside_primary()
  server.ask()
  server.tell(:bar(0, 2))
  expect server.tell(:follow(second_reign)).is_empty()
  expect server.events_on(:welcome(second_reign, set_of([1]))).is_empty()
  expect server.awaits_rebuild and server.held == set_of([1, 2])
}

test "a waiting server's own promotion sets it aside, once, and doesn't rebuild it" {
  var candidate = Server(1, layout_of(2))
  candidate.tell(:bar(0, 1))
  _ = candidate.write_locally()
  candidate.ask()
  promotion = ToServer.promote(second_reign, set_of([]), set_of([]))
  expect candidate.events_on(promotion)
    == [:set_aside(Strays { local_writes: 1, abandoned: set_of([]) })]
  expect candidate.events_on(promotion).is_empty()
  expect candidate.awaits_rebuild and candidate.local_writes == 1 and not candidate.is_primary()
}

test "a waiting replica is rebuilt by its primary's next write or heartbeat, and keeps that primary's writes" {
  var servers = new_servers(layout_of(2))
  write(edit servers, 0, reached: [1])
  _ = servers[1].write_locally()
  servers[1].ask()
  messages = if each(false, true) { servers[0].write() } else { servers[0].heartbeat() }
  deliver(edit servers, messages, reached: [0, 1])
  expect servers[1].quarantine == Strays { local_writes: 1, abandoned: set_of([]) }
  expect servers[1].held == servers[0].held and servers[0].acknowledged == servers[0].held

  // The request has ended, so the next local write stays.
  _ = servers[1].write_locally()
  write(edit servers, 0, reached: [0, 1])
  expect servers[1].local_writes == 1 and servers[1].quarantine.local_writes == 1
}

test "a late write from a primary that it has left, or is barred from, doesn't rebuild a replica" {
  var replica = Server(2, layout_of(3))
  replica.tell(each(:bar(0, 1), :welcome(second_reign, set_of([]))))
  _ = replica.write_locally()
  replica.ask()
  expect replica.events_on(:replicate(0, set_of([1]))).is_empty()
  expect replica.awaits_rebuild and replica.local_writes == 1
}
