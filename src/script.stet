// Reads a script of settings and timed events. README.md gives the format.
import sorted { SortedMap }
import ./client { Rules }
import ./contacts { Cap }
import ./geometry { Coordinate, Distance, Point, Tick, Velocity, world_edge }
import ./network { Latency, Percent }
import ./roster { PlayerId }
import ./uplink { Budget }
import ./wandering { Roaming }

const max_crowd = 1_000_000_000  // Memory runs out long before this.

pub type Action =
  | join(PlayerId, Point)
  | join_crowd(PlayerId, Roaming)
  | walk(PlayerId, Velocity)
  | teleport(PlayerId, Point)
  | disconnect(PlayerId)
  | link_loss(PlayerId, Percent)
  | loss(Percent)
  | budget(PlayerId, Budget)

pub data Event { tick: Tick, action: Action }

pub data Settings {
  rules: Rules = Rules {},
  latency: Latency = Latency {},
  ticks: Tick = 100,
  warmup: Tick = 0,  // No earlier tick counts as late, missed or lost touch.
  seed: Int = 1,
  budget: Budget? = none,  // For each player who hasn't been given its own.
}

// The events are in order of time. A player only joins while offline, and only moves or disconnects
// while online.
pub type Script {
  pub readonly settings: Settings,
  pub readonly names: List<Text>,
  pub readonly events: List<Event>,
}
  // At least one tick is scored, so no report is clean just because nothing was looked at.
  claim @settings.warmup < @settings.ticks

// Takes the place of the `budget` setting. Players' own budgets still override it.
pub fn Script.set_budget(edit self, budget: Budget) { @settings.budget = budget }

pub fn Script.has_budget(self) -> Bool {
  @settings.budget is not none or @events.any(event => event.action is :budget(_, _))
}

pub data Mistake { line: Int, message: Text }

type Line { number: Int, words: List<Str> }

fn Line.mistake(self, message: Str) -> Mistake { Mistake { line: @number, message } }

fn Line.int(self, word: Str, low: Int, high: Int) -> Int {
  if word.to_int() is some(value) and low <= value <= high { return value }
  fail @mistake("expected a whole number from {low} to {high}, but got '{word}'")
}

fn Line.coordinate(self, word: Str) -> Coordinate { @int(word, -world_edge, world_edge) }
fn Line.point(self, x: Str, y: Str) -> Point { Point { x: @coordinate(x), y: @coordinate(y) } }
fn Line.distance(self, word: Str) -> Distance { @int(word, 0, world_edge) }
fn Line.ticks(self, word: Str, least: Tick = 0) -> Tick { @int(word, least, geometry.max_tick) }
fn Line.percent(self, word: Str) -> Percent { @int(word, 0, 100) }
fn Line.budget(self, word: Str) -> Budget { @int(word, 0, uplink.max_budget) }
fn Line.cap(self, word: Str) -> Cap { @int(word, contacts.min_cap, contacts.max_cap) }

fn Settings.check_in_run(self, tick: Tick, line: Int) {
  if tick >= @ticks {
    fail Mistake { line, message: "the last tick is {@ticks - 1}, so set 'ticks' higher" }
  }
}

// The settings so far. Any line may still change `ticks`, so the warmup can't be checked yet.
type Setup { settings: Settings = Settings {}, warmup_line: Int = 0 }

fn Setup.read(edit self, line: Line) {
  match line.words {
    ["sight", units] => @settings.rules.sight = line.distance(units)
    ["lookahead", ticks] => @settings.rules.lookahead = line.ticks(ticks)
    ["timeout", ticks] => @settings.rules.timeout = line.ticks(ticks, least: 1)
    ["recheck", ticks] => @settings.rules.recheck = line.ticks(ticks)
    ["contacts", count] => @settings.rules.cap = line.cap(count)
    ["ticks", ticks] => @settings.ticks = line.ticks(ticks, least: 1)
    ["warmup", ticks] => {
      @settings.warmup = line.ticks(ticks)
      @warmup_line = line.number
    }
    ["seed", seed] => @settings.seed = line.int(seed, Int.min_value(), Int.max_value())
    ["budget", messages] => @settings.budget = line.budget(messages)
    ["latency", low, high] => {
      least = line.ticks(low, least: 1)
      @settings.latency = Latency { least, most: line.ticks(high, least) }
    }
    else => fail line.mistake(
      "expected a setting such as 'sight 100', or an event such as '0 join ann 5 5'"
    )
  }
}

// Checks the settings against each other, once the last has been read.
fn Setup.finish(self) -> Settings {
  @settings.check_in_run(@settings.warmup, @warmup_line)
  @settings
}

// The events so far, and who is online after them. A player's id is its position in `names`.
type Timeline {
  names: Set<Text> = Set(),
  online: SortedMap<Text, PlayerId> = SortedMap(),
  events: List<Event> = [],
}

fn Timeline.bring_online(edit self, line: Line, name: Str) -> PlayerId {
  if not name.bytes.all(c => c.is_letter() or c.is_digit() or c is '_' | '-') {
    fail line.mistake("a name has only ASCII letters, digits, _ and -, but got '{name}'")
  }

  @names.add(name)
  player = @names.position(name) else panic("the name was just added")
  if @online.put(name, player) is not none { fail line.mistake("{name} is already online") }
  player
}

// A name that ends with * stands for everyone online whose name starts that way.
fn Timeline.find_online(self, line: Line, name: Str) -> List<PlayerId> {
  if name.strip_suffix("*") is some(prefix) {
    found = sorted.with_prefix(@online.iter(), prefix).map((_, player) => player)
    if not found.is_empty() { return found.sorted() }
  }

  if @online.get(name) is some(player) { return [player] }
  fail line.mistake("{name} isn't online at that tick")
}

fn Timeline.actions(edit self, line: Line) -> List<Action> {
  match line.words[1..] {
    ["join", name, x, y] => [:join(@bring_online(line, name), line.point(x, y))]
    ["crowd", name, count, x, y, radius, speed] => {
      roaming = Roaming {
        center: line.point(x, y),
        radius: line.distance(radius),
        speed: line.distance(speed),
      }

      List.filled_by(line.int(count, 1, max_crowd), at => {
        Action.join_crowd(@bring_online(line, "{name}{at + 1}"), roaming)
      })
    }
    ["walk", name, east, north] => {
      velocity = Velocity { east: line.coordinate(east), north: line.coordinate(north) }
      @find_online(line, name).map(player => Action.walk(player, velocity))
    }
    ["teleport", name, x, y] =>
      @find_online(line, name).map(player => Action.teleport(player, line.point(x, y)))
    ["disconnect", name] => {
      players = @find_online(line, name)
      for player in players { _ = @online.remove(@names.key_at(player)) }
      players.map(player => Action.disconnect(player))
    }
    ["loss", name, percent] =>
      @find_online(line, name).map(player => Action.link_loss(player, line.percent(percent)))
    ["loss", percent] => [:loss(line.percent(percent))]
    ["budget", name, messages] =>
      @find_online(line, name).map(player => Action.budget(player, line.budget(messages)))
    else => fail line.mistake("expected {usage(line.words.get(1) else "")}")
  }
}

table usage(verb: Str) -> Str {
  "join"       => "TICK join NAME X Y"
  "crowd"      => "TICK crowd NAME COUNT X Y RADIUS SPEED"
  "walk"       => "TICK walk NAME EAST NORTH"
  "teleport"   => "TICK teleport NAME X Y"
  "disconnect" => "TICK disconnect NAME"
  "loss"       => "TICK loss [NAME] PERCENT"
  "budget"     => "TICK budget NAME N"
  else         => "join, crowd, walk, teleport, disconnect, loss or budget after the tick"
}

pub fn parse(text: Str) -> Script {
  var setup = Setup {}, timed = List<(Tick, Line)>()
  with_line_feeds = text.replace("\r\n", "\n").replace("\r", "\n")
  for index, raw in with_line_feeds.trim_prefix("\u{feff}").lines() {
    line = Line { number: index + 1, words: raw.cut('#').0.words().list() }
    first = line.words.first() else continue
    if first[0].is_letter() { setup.read(line) } else { timed.push((line.ticks(first), line)) }
  }

  timed.sort_by(((tick, _)) => tick)
  var timeline = Timeline {}
  for (tick, line) in timed {
    setup.settings.check_in_run(tick, line.number)
    for action in timeline.actions(line) { timeline.events.push(Event { tick, action }) }
  }

  Script { settings: setup.finish(), names: timeline.names.keys(), events: timeline.events }
}
