import ./helpers { layout_of, set_of }

fn servers_of(layout: Layout) -> List<Server> {
  List.filled_by(layout.server_count(), id => Server(id, layout))
}

// Delivers these and all the answers to them, but only to the servers in `reached`.
fn deliver(edit servers: List<Server>, messages: [Message], reached: [ServerId]) {
  for message in messages {
    if message is :to_server(to, body) and reached.has(to) {
      answers = servers[to].receive(body)
      deliver(edit servers, answers, reached)
    }
  }
}

fn write(edit servers: List<Server>, primary: ServerId, reached: [ServerId]) {
  messages = servers[primary].write()
  deliver(edit servers, messages, reached)
}

test "a write is acknowledged once enough replicas hold it" {
  var servers = servers_of(layout_of(4, acks: 2))
  write(edit servers, 0, reached: [0, 1])
  write(edit servers, 0, reached: [0, 1, 3])
  expect servers[0].held == set_of([1, 2])
  expect servers[0].acknowledged == set_of([2])
}

test "a repeated receipt counts once" {
  var servers = servers_of(layout_of(3, acks: 2))
  messages = servers[0].write()
  deliver(edit servers, messages + messages, reached: [0, 1])
  expect servers[0].acknowledged.is_empty()
}

test "a heartbeat mends the gaps that lost messages left" {
  var servers = servers_of(layout_of(2))
  write(edit servers, 0, reached: [])
  write(edit servers, 0, reached: [0, 1])
  expect servers[1].held == set_of([2])
  deliver(edit servers, servers[0].heartbeat(), reached: [0, 1])
  expect servers[0].acknowledged == set_of([1, 2])
}

test "a restarted primary takes no writes until a replica answers" {
  var servers = servers_of(layout_of(2))
  servers[0].restart()
  expect servers[0].write().is_empty()
  deliver(edit servers, servers[0].heartbeat(), reached: [0, 1])
  expect servers[0].takes_writes()
}

test "a replica refuses clients, and keeps a local write apart" {
  var replica = Server(1, layout_of(2))
  expect replica.write().is_empty() and replica.write_locally().is_empty()
  expect replica.held.is_empty() and replica.local_writes == 1
}
