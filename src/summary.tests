import ./encounters { Outcome }
import ./simulation { Load }

fn report_of(encounters: [Encounter], connections: [Connections], top: Size) -> Text {
  plan = script.parse("warmup 2\n0 join ann 0 0\n0 join bob 0 0\n0 join cy 0 0")
  results = Results { encounters, connections, messages_sent: 9, messages_lost: 4, searches: 3 }
  overview(plan, results, top) + by_player(plan, connections)
}

const outcomes_and_columns: [(Outcome, Int?); 5] = [
  (:on_time, 1),
  (:late(1), 2),
  (:late(2), 2),
  (:missed, 3),
  (:carried_over, none),
]

type Kind = Int where 0 <= it < outcomes_and_columns.size

test "each encounter is in one cell of the table, or none if it's carried over, and in its lists" (
  cases: List<(Arrival, Kind, Bool)>,
) {
  var found = List<Encounter>(), cells = [[0; 4]; 3], lost_touch = [0; 3]
  for (cause, kind, has_gap) in cases {
    (outcome, column) = outcomes_and_columns[kind]
    gap = if has_gap and outcome is not :missed { 1 } else { 0 }
    found.push(Encounter { pair: (0, 1), cause, start: 2, outcome, ticks: 4, lost_touch: gap })
    lost_touch[Int(cause)] += gap
    if column is some(at) {
      cells[Int(cause)][0] += 1
      cells[Int(cause)][at] += 1
    }
  }

  lines = report_of(found, [], found.size).lines().map(line => line.words().list().join(" "))
  for at, cause in ["walk", "teleport", "join"] {
    [total, on_time, late, missed] = cells[at]
    expect lines.count(line => line.starts_with("by {cause} {total} {on_time} {late} {missed} "))
      == 1
    listed = lines.filter(line => line.starts_with("tick 2: ann and bob, by {cause},"))
    expect listed.count(line => line.ends_with("late")) == late
    expect listed.count(line => line.ends_with("out of touch for 1 tick")) == lost_touch[at]
    expect listed.size == late + missed + lost_touch[at]
  }

  expect lines.has("Late introductions: {cells.sum(counts => counts[2])}")
  expect lines.has("Missed encounters: {cells.sum(counts => counts[3])}")
  expect lines.has("Lost touch: {lost_touch.sum()}")
}

// These results are made by hand, so a change to the clients' rules leaves this report as it is.
test "the worst come first, and the means go by the ticks for which players were online" {
  found = [
    Encounter { pair: (0, 1), cause: :walk, start: 2, outcome: :on_time, ticks: 9, lost_touch: 1 },
    Encounter { pair: (1, 2), cause: :walk, start: 3, outcome: :late(1), ticks: 9, lost_touch: 1 },
    Encounter { pair: (0, 2), cause: :walk, start: 4, outcome: :missed, ticks: 1 },
    Encounter { pair: (0, 1), cause: :walk, start: 20, outcome: :late(4), ticks: 9 },
    Encounter { pair: (0, 2), cause: :join, start: 30, outcome: :late(1), ticks: 9, lost_touch: 6 },
    Encounter { pair: (1, 2), cause: :join, start: 40, outcome: :missed, ticks: 5 },
  ]

  connections = [
    Connections { tally: Tally { ticks: 100, total: 88, peak: 1 }, at_end: [2] },
    Connections { tally: Tally { ticks: 10, total: 20, peak: 2 } },
    Connections { tally: Tally { ticks: 40, total: 12, peak: 1 }, at_end: [] },
  ]

  expect report_of(found, connections, 2) == """
    3 players, 100 ticks
    Encounters that began before tick 2 count only for lost touch from then on.

    Encounters      total   on time      late    missed mean late
    by walk             4         1         2         1       2.5
    by teleport         0         0         0         0         -
    by join             2         0         1         1       1.0

    Late introductions: 3
      tick 20: ann and bob, by walk, 4 ticks late
      tick 3: bob and cy, by walk, 1 tick late
      and 1 more

    Missed encounters: 2
      tick 40: bob and cy, by join, in sight for 5 ticks
      tick 4: ann and cy, by walk, in sight for 1 tick

    Lost touch: 3
      tick 30: ann and cy, by join, out of touch for 6 ticks
      tick 2: ann and bob, by walk, out of touch for 1 tick
      and 1 more

    Connections per player: mean 0.8, peak 2 (bob)
    Messages: 9 sent, 4 lost
    Searches: 3

    ann: mean 0.9, peak 1, ends with cy
    bob: mean 2.0, peak 2, ends offline
    cy: mean 0.3, peak 1, ends alone

    """
}

fn budget_lines_of(loads: [Load], top: Size) -> Text {
  budget_lines(Uploads { replaced: 7, dropped: 8, waiting: 9, loads }, top, [
    "ann", "bob", "cy", "dee",
  ])
}

test "players over budget are listed by their longest wait, and then by who joined first" {
  loads = [
    Load { sent: Tally { ticks: 10, total: 9, peak: 2 }, ticks_behind: 1, longest_wait: 1 },
    Load { sent: Tally { ticks: 10, total: 30, peak: 5 } },
    Load { sent: Tally { ticks: 5, total: 20, peak: 5 }, ticks_behind: 2, longest_wait: 6 },
    Load { sent: Tally { ticks: 5, total: 5, peak: 1 }, ticks_behind: 4, longest_wait: 1 },
  ]

  expect budget_lines_of(loads, 2) == """
    Unsent: 7 replaced, 8 dropped, 9 still waiting
    Sent per player and tick: mean 2.1, peak 5 (bob)

    Over budget: 3
      cy: longest wait 6 ticks, behind for 2 ticks
      ann: longest wait 1 tick, behind for 1 tick
      and 1 more

    """
  expect budget_lines_of(loads, 0).ends_with("\nOver budget: 3\n")
}

test "with no ticks to count there's no mean, and with no players no peak" {
  expect budget_lines_of([Load {}], 1).ends_with("tick: mean -, peak 0 (ann)\n\nOver budget: 0\n")
  expect budget_lines_of([], 1).ends_with("tick: mean -\n\nOver budget: 0\n")
}
