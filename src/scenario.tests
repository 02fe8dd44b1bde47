const header = "servers a b c\nmonitors m\n"

test "lines come in any order, and actions are sorted by time" {
  scenario =
    parse("at 2s cut a m  # later\n\nat 1s stray c\nat 2s heal\nacks 2\nnever-promote b\n{header}")
  expect scenario.layout == Layout { is_promotable: [true, false, true], acks: 2, monitor_count: 1 }
  expect scenario.cues == [
    Cue { at: 1s, action: :stray(2) },
    Cue { at: 2s, action: :cut(:server(0), :monitor(0)) },
    Cue { at: 2s, action: :heal },
  ]
  expect scenario.end == 12s
}

fn action_of(text: Str) -> Action { parse("{header}at 0s {text}").cues[0].action }

expect action_of("crash m") == :crash(:monitor(0))
expect action_of("restart b") == :restart(:server(1))
expect action_of("mend b c") == :mend(:server(1), :server(2))
expect action_of("isolate a m") == :isolate([:server(0), :monitor(0)])
expect action_of("rebuild b") == :rebuild(1)
expect action_of("lose 100%") == :lose(100)
expect action_of("repeat 0%") == :repeat(0)
expect action_of("delay 1ms 1.5s") == :delay(1ms, 1.5s)
expect parse("{header}end 3s").end == 3s
expect parse("auto-rebuild  # all night\n{header}").layout.auto_rebuild
expect parse("prefer c a b\n{header}").layout.preferred == [2, 0, 1]
expect parse("{header}prefer c\nnever-promote c").layout.preferred == [2]

fn refusal(text: Str) -> Text {
  _ = parse(text) catch mistake { return "{mistake.line_number else 0}: {mistake.problem}" }
  "accepted"
}

test "a mistake is refused, with its line" {
  expect refusal("") == "0: there's no line that lists the servers"
  expect refusal("servers a") == "1: expected at least 2 names"
  expect refusal("servers a b\nmonitors") == "2: expected at least 1 name"
  expect refusal("servers a b\nmonitors a") == "2: a is named twice"
  expect refusal("servers a b,").starts_with("1: a name may only have")
  expect refusal("{header}ack 1").starts_with("3: expected servers, monitors,")
  expect refusal("{header}acks 1\nacks 1") == "4: there's already a line for acks"
  expect refusal("{header}acks {each("0", "3", "x", "1 1", "")}")
    == "3: expected a number of replicas, from 1 to 2"
  expect refusal("{header}never-promote a") == "3: a is listed first, so it's the primary"
  expect refusal("{header}rebuild").contains(" auto-rebuild, ")
  expect refusal("{header}auto-rebuild a") == "3: expected no other words after auto-rebuild"
  expect refusal("{header}auto-rebuild\nauto-rebuild")
    == "4: there's already a line for auto-rebuild"
  expect refusal("{header}end") == "3: expected one time, as in: end 10s"
  expect refusal("{header}end 1s\nat 2s heal") == "4: this comes after the end"
  expect refusal("{header}at 1s").starts_with("3: expected a time and an action")
  expect refusal("{header}at -1s heal") == "3: expected a time such as 250ms or 1.5s, not -1s"
  expect refusal("{header}at 1s crash z") == "3: nothing is named z"
  expect refusal("{header}at 1s stray m") == "3: m is a monitor, not a server"
  expect refusal("{header}at 1s rebuild m") == "3: m is a monitor, not a server"
  expect refusal("{header}at 1s rebuild {each("", "a b")}").contains(" rebuild SERVER, ")
  expect refusal("{header}at 1s cut a a").starts_with("3: expected crash NODE,")
  expect refusal("{header}at 1s lose 101%").starts_with("3: expected a whole percentage")
  expect refusal("{header}at 1s delay 2s 1s") == "3: the shortest delay has to come first"
}

test "a mistake in the preferred successors is refused" {
  expect refusal("{header}prefer  # nobody") == "3: expected at least 1 name"
  expect refusal("{header}prefer c b c") == "3: c is named twice"
  expect refusal("{header}prefer c m") == "3: m is a monitor, not a server"
  expect refusal("{header}prefer c z") == "3: nothing is named z"
  expect refusal("{header}prefer c\nprefer b") == "4: there's already a line for prefer"
  expect refusal("{header}favor c")
    == "3: expected servers, monitors, never-promote, prefer, acks, auto-rebuild, at or end, "
      + "not favor"
}

test "damaged text is read or refused, with no panic" (position: u8, replacement: Text) {
  text =
    "{header}never-promote c\nacks 2\nat 1s delay 1ms 2ms\nat 2s lose 5%\nat 3s isolate a b\nend 9s"
      + "\nprefer b a"
  at = Int(position) % text.size
  _ = refusal(text[..at] + replacement + text[at + 1..])
}
