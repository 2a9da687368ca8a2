fn mistake_in(text: Str) -> Text {
  _ = parse(text) catch e { return "{e.line}: {e.message}" }
  "none"
}

expect parse("").settings == Settings {}

test "settings are read, and comments and blank lines are skipped" {
  text = "\u{feff}sight 7 # short\r\n\nlookahead 0\ntimeout 9\nrecheck 3\nticks 5\n\tseed -2\nlatency 2 4"
  expect parse(text).settings == Settings {
    rules: Rules { sight: 7, lookahead: 0, timeout: 9, recheck: 3 },
    latency: Latency { least: 2, most: 4 },
    ticks: 5,
    seed: -2,
  }
}

test "events are put in order of time, and a player who returns keeps its id" {
  script = parse("""
    9 join ann 0 0
    2 join bob 1 -1
    2 walk bob 3 4
    0 join ann 5 6
    3 teleport ann 7 8
    4 disconnect ann
    5 loss bob 100
    5 loss 20
    """)
  expect script.names == ["ann", "bob"]
  expect script.events == [
    Event { tick: 0, action: :join(0, Point { x: 5, y: 6 }) },
    Event { tick: 2, action: :join(1, Point { x: 1, y: -1 }) },
    Event { tick: 2, action: :walk(1, Velocity { east: 3, north: 4 }) },
    Event { tick: 3, action: :teleport(0, Point { x: 7, y: 8 }) },
    Event { tick: 4, action: :disconnect(0) },
    Event { tick: 5, action: :link_loss(1, 100) },
    Event { tick: 5, action: :loss(20) },
    Event { tick: 9, action: :join(0, Point { x: 0, y: 0 }) },
  ]
}

test "a mistake is reported with its line" {
  expect mistake_in("5 join a 0 0\n4 walk a 1 1") == "2: a isn't online at that tick"
  expect mistake_in("0 join a 0 0\n1 disconnect a\n1 teleport a 1 1")
    == "3: a isn't online at that tick"
  expect mistake_in("0 join a 0 0\n1 join a 0 0") == "2: a is already online"
  expect mistake_in("100 loss 5") == "1: the last tick is 99, so set 'ticks' higher"
  expect mistake_in("0 loss 101") == "1: expected a whole number from 0 to 100, but got '101'"
  expect mistake_in("0 join a 0") == "1: expected TICK join NAME X Y"
  expect mistake_in("0 join a 0 1000000001").ends_with("but got '1000000001'")
  expect mistake_in("-1 loss 5").ends_with("but got '-1'")
  expect mistake_in("latency 3 2").starts_with("1: expected a whole number from 3 ")
  expect mistake_in(each("timeout 0", "ticks 0", "latency 0 1"))
    .starts_with("1: expected a whole number from 1 ")
  expect mistake_in("0 join a! 0 0").starts_with("1: a name has only")
  expect mistake_in("sight").starts_with("1: expected a setting")
  expect mistake_in("7").ends_with("after the tick")
}

test "a crowd's members are numbered, and a star names those who are online" {
  script = parse("0 join ann 0 0\n0 crowd fan 3 0 0 9 1\n1 disconnect fan2\n2 disconnect fan*")
  expect script.names == ["ann", "fan1", "fan2", "fan3"]
  expect script.events[4..].map(event => event.action)
    == [:disconnect(2), :disconnect(1), :disconnect(3)]
  expect mistake_in("0 disconnect fan*") == "1: fan* isn't online at that tick"
  expect mistake_in("0 join fan2 0 0\n0 crowd fan 3 0 0 9 1") == "2: fan2 is already online"
}

expect mistake_in("0 join ann\r0 0") == "1: expected TICK join NAME X Y"

test "a comment ends at a bare carriage return" {
  expect parse("# two friends\r0 join ann 0 0 # first\r0 join bob 3 4\r").names == ["ann", "bob"]
  expect mistake_in("# one\r\n0 join ann 0 0\r\r0 join bob 3 4\n5 walk cy 1 0\r")
    == "5: cy isn't online at that tick"
}

table LineEnd | chars: Str {
  cr          | "\r"
  lf          | "\n"
  cr_lf       | "\r\n"
}

test "every line is read and numbered, however the lines end" (lines: List<(Bool, Bool, LineEnd)>) {
  var text = "", names = List<Text>()
  for at, (has_event, has_comment, end) in lines {
    if has_event {
      text += "0 join p{at} 0 0"
      names.push("p{at}")
    }

    if has_comment { text += "# a note" }

    // With nothing between them, these two would be one line end.
    if text.ends_with("\r") and end is :lf { text += " " }
    text += end.chars
  }

  expect parse(text).names == names
  expect mistake_in("{text}0 disconnect cy") == "{lines.size + 1}: cy isn't online at that tick"
}

test "a budget is given to everyone by a setting, and to players who are online by an event" {
  script = parse("budget 7\n0 crowd fan 2 0 0 9 1\n3 budget fan* 0\nbudget 1000000000")
  expect script.settings.budget == 1_000_000_000
  expect script.events[2..].map(event => event.action) == [:budget(0, 0), :budget(1, 0)]
  expect mistake_in("0 budget ann 1\n0 join ann 0 0") == "1: ann isn't online at that tick"
  expect mistake_in("0 budget 1") == "1: expected TICK budget NAME N"

  bad = each("-1", "1000000001", "1.5", "none")
  expect mistake_in("0 join ann 0 0\n{each("budget", "5 budget ann")} {bad}")
    == "2: expected a whole number from 0 to 1000000000, but got '{bad}'"
}

test "a cap on contacts is from 16 to a billion, and by default there's none" {
  expect parse("").settings.rules.cap is none
  for cap in [16, 1_000_000_000] {
    expect parse("contacts 20\ncontacts {cap}").settings.rules.cap == cap
  }

  expect mistake_in("contacts").starts_with("1: expected a setting")

  bad = each("15", "0", "-16", "1000000001", "16.5", "none")
  expect mistake_in("0 join ann 0 0\ncontacts {bad}")
    == "2: expected a whole number from 16 to 1000000000, but got '{bad}'"
}

type Few = Int where 1 <= it <= 4

test "the last warmup is held to the last ticks, after every other mistake" (
  settings: List<(Bool, Few)>,
) {
  text =
    settings.map(((is_warmup, n)) => "{if is_warmup { "warmup" } else { "ticks" }} {n}\n").join("")
  ticks = settings.last_where(each => not each.0)?.1 else 100
  expect mistake_in(text)
    == if settings.find_last_where(each => each.0) is some(at) and settings[at].1 >= ticks {
      "{at + 1}: the last tick is {ticks - 1}, so set 'ticks' higher"
    } else {
      "none"
    }

  other = each("sight", "0 disconnect ann", "100 loss 5")
  expect mistake_in(text + other).starts_with("{settings.size + 1}: ")
}
