// Puts a run's timeline into words.
import unicode
import ./events { Event, Holdup }
import ./scenario { Action, Names, Scenario }
import ./simulation { Entry }
import ./succession { Standing, Strays }

pub fn timeline(entries: [Entry], scenario: Scenario) -> Text {
  var rows = List<List<Text>>()
  for entry in entries {
    time = seconds(entry.at)
    match entry.happening {
      :action(action) => rows.push([time, "*", describe_action(action, scenario.names)])
      :event(node, event) => for at, line in describe_event(event, scenario) {
        rows.push(
          if at == 0 { [time, scenario.names.of(node), line] } else { ["", "", "  {line}"] }
        )
      }
    }
  }

  unicode.format_table(rows, [:right])
}

pub fn seconds(at: Duration) -> Text { "{at.seconds()}.{(at.ms() % 1000).zero_pad(3)}s" }

fn describe_action(action: Action, names: Names) -> Text {
  match action {
    :crash(node) => "{names.of(node)} crashes"
    :restart(node) => "{names.of(node)} restarts"
    :cut(a, b) => "the link between {names.of(a)} and {names.of(b)} is cut"
    :mend(a, b) => "the link between {names.of(a)} and {names.of(b)} is mended"
    :isolate(group) => "the network cuts off {group.map(node => Text(names.of(node))).join(", ")}"
    :heal => "every link is mended"
    :stray(server) => "someone tries a write straight on {names.servers[server]}"
    :rebuild(server) => "an operator asks to rebuild {names.servers[server]}"
    :lose(share) => "the network loses {share}% of messages"
    :repeat(share) => "the network repeats {share}% of messages"
    :delay(least, most) => "messages take {least} to {most}"
  }
}

fn describe_event(event: Event, scenario: Scenario) -> List<Text> {
  servers = scenario.names.servers
  monitors = scenario.layout.monitor_count
  match event {
    :suspected(primary, suspicion) => ["votes that {servers[primary]} is down: {suspicion.reason}"]
    :reassured(primary) => ["takes back its vote: {servers[primary]} answers again"]
    :stood(epoch, primary, votes) => [
      "stands for epoch {epoch}: {votes} of {monitors} monitors say {servers[primary]} is down",
    ]
    :elected(epoch, votes) => ["is elected to lead epoch {epoch}, by {votes} of {monitors}"]
    :not_elected(epoch, votes) => ["drops its bid for epoch {epoch}, with {votes} of {monitors}"]
    :barred(server, report) => {
      local = if report.local_writes > 0 { " and {local_writes(report.local_writes)}" } else { "" }
      ["has barred {servers[server]}, which holds {report.held.text()}{local}"]
    }
    :chose(reign, standings) => {
      barred = standings.count(standing => standing is not :no_report)
      heading = "chooses {servers[reign.primary]}, with {barred} barred and {scenario.layout.bar_quorum()} needed"
      [heading] + describe_standings(standings, servers)
    }
    :fetched(donor, transactions) => ["fetches {transactions.text()} from {servers[donor]}"]
    :gave_up(epoch, holdup) => ["gives up epoch {epoch}: {describe_holdup(holdup, scenario)}"]
      + holdup_details(holdup, servers)
    :promoted(reign, history) => ["is promoted in epoch {reign.epoch}, holding {history.text()}"]
    :rewired(reign) => ["is rewired beneath {servers[reign.primary]}"]
    :set_aside(strays) => ["is set aside: {describe_strays(strays)}"]
    :refused_rebuild => ["refuses to be rebuilt: it isn't set aside, and has no local writes"]
    :rebuilt(reign, strays) => [
      "is rebuilt beneath {servers[reign.primary]}, and quarantines {describe_quarantine(strays)}",
    ]
  }
}

pub fn describe_holdup(holdup: Holdup, scenario: Scenario) -> Text {
  match holdup {
    :too_few_barred(barred) => "with {barred} barred and {scenario.layout.bar_quorum()} needed, it can't rule out a write that the rest acknowledged"
    :still_collecting => "it's waiting a moment for slow servers"
    :about_to_choose => "it's about to choose"
    :turn_ended => "its turn ended before it chose"
    :nobody_fit(_) => "no barred server is fit to be promoted"
    :gaps_unfilled(missing) => "nobody has supplied {missing.text()}"
    :promotion_unconfirmed(server) =>
      "{scenario.names.servers[server]} hasn't confirmed its promotion"
    :leader_stopped => "its leader crashed or was restarted"
  }
}

pub fn holdup_details(holdup: Holdup, servers: [Text]) -> List<Text> {
  if holdup is :nobody_fit(standings) { describe_standings(standings, servers) } else { [] }
}

pub fn describe_standings(standings: [Standing], servers: [Text]) -> List<Text> {
  List.filled_by(standings.size, id => "{servers[id]}: {describe_standing(standings[id])}")
}

fn describe_standing(standing: Standing) -> Text {
  match standing {
    :no_report => "didn't answer in time"
    :has_strays(strays) => "passed over, as {describe_strays(strays)}"
    :never_promotable => "passed over, as it's marked never promotable"
    :unheard_by_most => "passed over, as most monitors haven't heard from it"
    :fit(missing) => "fit, lacking {missing.text()}"
  }
}

pub fn describe_strays(strays: Strays) -> Text {
  var parts = List<Text>()
  if strays.local_writes > 0 { parts.push(local_writes(strays.local_writes)) }
  if not strays.abandoned.is_empty() {
    parts.push(
      "writes that were never acknowledged and were left behind ({strays.abandoned.text()})"
    )
  }

  "it holds {parts.join(" and ")}"
}

pub fn describe_quarantine(strays: Strays) -> Text {
  var parts = List<Text>()
  if not strays.abandoned.is_empty() { parts.push(strays.abandoned.text()) }
  if strays.local_writes > 0 { parts.push(local_writes(strays.local_writes)) }
  parts.join(" and ")
}

pub fn local_writes(count: Int) -> Text {
  count.with_noun("stray local write", "stray local writes")
}
