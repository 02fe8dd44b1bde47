// A cluster and the faults that befall it, and the text format that describes them.
import time
import ./layout { Layout, MonitorId, ServerId }

// How long a run goes on after its last action, if it has no `end` line.
const time_to_settle = 10s

pub type Node = server(ServerId) | monitor(MonitorId)
pub type Percent = Int where 0 <= it <= 100

pub type Action =
  | crash(Node)
  | restart(Node)
  | cut(Node, Node)
  | mend(Node, Node)
  | isolate(List<Node>)  // They can still reach each other.
  | heal
  | stray(ServerId)
  | rebuild(ServerId)
  | lose(Percent)
  | repeat(Percent)
  | delay(least: Duration, most: Duration)

pub data Cue { at: Duration, action: Action }
pub data Names { servers: List<Text>, monitors: List<Text> }

pub data Scenario {
  names: Names,
  layout: Layout,
  cues: List<Cue>,  // In order of time.
  end: Duration,
}

pub data Mistake { line_number: Int?, problem: Text }

pub fn Names.of(self, node: Node) -> Str {
  match node {
    :server(id) => @servers[id]
    :monitor(id) => @monitors[id]
  }
}

pub fn Names.nodes(self) -> List<Node> {
  servers: List<Node> = List.filled_by(@servers.size, id => :server(id))
  servers + List.filled_by(@monitors.size, id => Node.monitor(id))
}

type Line { number: Int, keyword: Text, words: List<Text> }

pub fn parse(text: Str) -> Scenario {
  lines = split_lines(text)
  names = parse_names(lines)
  layout = parse_layout(lines, names)

  var end: Duration? = none
  if only_line(lines, "end") is some(line) {
    [word] = line.words else fail line.mistake("expected one time, as in: end 10s")
    end = line.duration(word)
  }

  var cues = List<Cue>()
  for line in lines {
    if line.keyword != "at" { continue }
    [word, _, ..] =
      line.words else fail line.mistake("expected a time and an action, as in: at 2s heal")
    at = line.duration(word)
    if end is some(limit) and at > limit { fail line.mistake("this comes after the end") }
    cues.push(Cue { at, action: line.action(names) })
  }

  cues.sort_by(cue => cue.at)
  last_cue = cues.last()?.at else 0s
  Scenario { names, layout, cues, end: end else (last_cue + time_to_settle) }
}

fn split_lines(text: Str) -> List<Line> {
  var lines = List<Line>()
  for index, content in text.lines() {
    words: List<Text> = content.cut('#').0.words().map(word => Text(word))
    keyword = words.first() else continue
    line = Line { number: index + 1, keyword, words: copy words[1..] }
    if keyword is not "servers" | "monitors" | "never-promote" | "prefer" | "acks" | "auto-rebuild"
        | "at" | "end" {
      fail line.mistake(
        "expected servers, monitors, never-promote, prefer, acks, auto-rebuild, at or end, "
          + "not {keyword}"
      )
    }

    lines.push(line)
  }

  lines
}

fn only_line(lines: [Line], keyword: Str) -> Line? {
  found = lines.filter(line => line.keyword == keyword)
  if found.get(1) is some(again) { fail again.mistake("there's already a line for {keyword}") }
  found.first()
}

fn parse_names(lines: [Line]) -> Names {
  var used = Set<Text>()
  servers = declare(lines, "servers", 2, edit used)
  Names { servers, monitors: declare(lines, "monitors", 1, edit used) }
}

fn declare(lines: [Line], keyword: Str, fewest: Int, edit used: Set<Text>) -> List<Text> {
  line = only_line(lines, keyword)
    else fail Mistake { line_number: none, problem: "there's no line that lists the {keyword}" }
  if line.words.size < fewest {
    fail line.mistake("expected at least {fewest.with_noun("name", "names")}")
  }

  for name in line.words {
    if not name.bytes.all(c => c.is_letter() or c.is_digit() or c is '-' | '_' | '.') {
      fail line.mistake("a name may only have ASCII letters, digits, dots, dashes and underscores")
    }

    if not used.add(name) { fail line.mistake("{name} is named twice") }
  }

  line.words
}

fn parse_layout(lines: [Line], names: Names) -> Layout {
  var is_promotable = List.filled(names.servers.size, true), acks = 1
  if only_line(lines, "never-promote") is some(line) {
    for name in line.words {
      server = line.server(names, name)
      if server == 0 {
        fail line.mistake("{name} is listed first, so it's the primary")
      }

      is_promotable[server] = false
    }
  }

  if only_line(lines, "acks") is some(line) {
    replicas = names.servers.size - 1
    problem = line.mistake("expected a number of replicas, from 1 to {replicas}")
    [word] = line.words else fail problem
    acks = word.to_int() else fail problem
    if not 1 <= acks <= replicas { fail problem }
  }

  auto_rebuild = only_line(lines, "auto-rebuild")
  if auto_rebuild is some(line) and not line.words.is_empty() {
    fail line.mistake("expected no other words after auto-rebuild")
  }

  Layout {
    is_promotable,
    acks,
    monitor_count: names.monitors.size,
    auto_rebuild: auto_rebuild is not none,
    preferred: parse_preferred(lines, names),
  }
}

fn parse_preferred(lines: [Line], names: Names) -> List<ServerId> {
  line = only_line(lines, "prefer") else return []
  if line.words.is_empty() { fail line.mistake("expected at least 1 name") }

  var preferred = Set<ServerId>()
  for name in line.words {
    if not preferred.add(line.server(names, name)) { fail line.mistake("{name} is named twice") }
  }

  preferred.keys()
}

fn Line.action(self, names: Names) -> Action {
  match @words[1..] {
    ["crash", name] => :crash(@node(names, name))
    ["restart", name] => :restart(@node(names, name))
    ["cut", a, b] if a != b => :cut(@node(names, a), @node(names, b))
    ["mend", a, b] if a != b => :mend(@node(names, a), @node(names, b))
    ["isolate", _, ..] => :isolate(@words[2..].map(name => @node(names, name)))
    ["heal"] => :heal
    ["stray", name] => :stray(@server(names, name))
    ["rebuild", name] => :rebuild(@server(names, name))
    ["lose", share] => :lose(@percent(share))
    ["repeat", share] => :repeat(@percent(share))
    ["delay", least, most] => {
      if @duration(least) > @duration(most) {
        fail @mistake("the shortest delay has to come first")
      }

      :delay(@duration(least), @duration(most))
    }
    else => fail @mistake(
      "expected crash NODE, restart NODE, cut NODE OTHER, mend NODE OTHER, isolate NODE..., heal, "
        + "stray SERVER, rebuild SERVER, lose N%, repeat N% or delay LEAST MOST"
    )
  }
}

fn Line.node(self, names: Names, name: Str) -> Node {
  if names.servers.find_where(known => known == name) is some(id) { return :server(id) }
  id = names.monitors.find_where(known => known == name)
    else fail @mistake("nothing is named {name}")
  :monitor(id)
}

fn Line.server(self, names: Names, name: Str) -> ServerId {
  :server(id) = @node(names, name) else fail @mistake("{name} is a monitor, not a server")
  id
}

fn Line.duration(self, word: Str) -> Duration {
  problem = @mistake("expected a time such as 250ms or 1.5s, not {word}")
  duration = time.parse_duration(word) else fail problem
  if duration < 0s { fail problem }
  duration
}

fn Line.percent(self, word: Str) -> Percent {
  problem = @mistake("expected a whole percentage from 0% to 100%, not {word}")
  digits = word.strip_suffix("%") else fail problem
  Percent.of(digits.to_int() else fail problem) else fail problem
}

fn Line.mistake(self, problem: Str) -> Mistake { Mistake { line_number: @number, problem } }
