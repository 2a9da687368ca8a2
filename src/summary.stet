// Words a run's results for the reader.
import ./encounters { Arrival, Encounter }
import ./script { Script }
import ./simulation { Connections, Results, Uploads }
import ./tally { Tally }

// Each list has at most `top` entries.
pub fn overview(plan: Script, results: Results, top: Size) -> Text {
  late = results.encounters
    .filter(each => each.outcome is :late(_))
    .sorted_by(each => (-delay_of(each), each.start, each.pair))
  missed = results.encounters
    .filter(each => each.outcome is :missed)
    .sorted_by(each => (-each.ticks, each.start, each.pair))
  lost_touch = results.encounters
    .filter(each => each.lost_touch > 0)
    .sorted_by(each => (-each.lost_touch, each.start, each.pair))
  var text = "{plan.names.size.with_noun("player", "players")}, {ticks(plan.settings.ticks)}\n"
  warmup = plan.settings.warmup
  if warmup > 0 {
    text += "Encounters that began before tick {warmup} count only for lost touch from then on.\n"
  }

  text += "\n{encounter_table(results.encounters)}"
  text += listing("Late introductions", late, top, each => {
    "{heading(each, plan.names)}, {ticks(delay_of(each))} late"
  })

  text += listing("Missed encounters", missed, top, each => {
    "{heading(each, plan.names)}, in sight for {ticks(each.ticks)}"
  })

  text += listing("Lost touch", lost_touch, top, each => {
    "{heading(each, plan.names)}, out of touch for {ticks(each.lost_touch)}"
  })

  tallies = results.connections.map(each => each.tally)
  text += "\nConnections per player: {mean_and_peak(tallies, plan.names)}\n"
  text += "Messages: {results.messages_sent} sent, {results.messages_lost} lost\n"
  text += "Searches: {results.searches}\n"
  if results.uploads is some(uploads) { text += budget_lines(uploads, top, plan.names) }
  text
}

fn budget_lines(uploads: Uploads, top: Size, names: [Text]) -> Text {
  Uploads { replaced, dropped, waiting, loads } = uploads
  var text = "Unsent: {replaced} replaced, {dropped} dropped, {waiting} still waiting\n"
  text += "Sent per player and tick: {mean_and_peak(loads.map(load => load.sent), names)}\n"

  behind = List
    .filled_by(loads.size, id => id)
    .filter(id => loads[id].ticks_behind > 0)
    .sorted_by(id => (-loads[id].longest_wait, id))
  text + listing("Over budget", behind, top, id => {
    load = loads[id]
    "{names[id]}: longest wait {ticks(load.longest_wait)}, behind for {ticks(load.ticks_behind)}"
  })
}

// There's a tally for each player.
fn mean_and_peak(tallies: [Tally], names: [Text]) -> Text {
  mean = average(tallies.sum(each => each.total), tallies.sum(each => each.ticks))
  busiest = tallies.find_max_by(each => each.peak) else return "mean {mean}"
  "mean {mean}, peak {tallies[busiest].peak} ({names[busiest]})"
}

pub fn by_player(plan: Script, connections: [Connections]) -> Text {
  var text = "\n"
  for id, player in connections {
    Connections { tally, at_end } = player
    ending = match at_end {
      none => "ends offline"
      some([]) => "ends alone"
      some(contacts) => "ends with {contacts.map(each => plan.names[each]).join(" ")}"
    }

    text += "{plan.names[id]}: mean {average(tally.total, tally.ticks)}, peak {tally.peak}, {ending}\n"
  }

  text
}

fn encounter_table(all: [Encounter]) -> Text {
  var text = row("Encounters", ["total", "on time", "late", "missed", "mean late"])
  for cause in Arrival.all {
    group = all.filter(each => each.cause == cause and each.outcome is not :carried_over)
    late = group.filter(each => each.outcome is :late(_))
    on_time = group.count(each => each.outcome is :on_time)
    missed = group.count(each => each.outcome is :missed)
    mean = average(late.sum(each => delay_of(each)), late.size)
    text += row("by {cause.name}", ["{group.size}", "{on_time}", "{late.size}", "{missed}", mean])
  }

  text
}

fn row(label: Str, cells: [Text]) -> Text {
  "{label.pad_end(11)}{cells.map(cell => " {cell.pad_start(9)}").join("")}\n"
}

fn listing<T>(title: Str, worst_first: [T], top: Size, describe: fn(T) -> Text) -> Text {
  var text = "\n{title}: {worst_first.size}\n"
  for each in worst_first.first_items(top) { text += "  {describe(each)}\n" }
  if 0 < top < worst_first.size { text += "  and {worst_first.size - top} more\n" }
  text
}

fn heading(encounter: Encounter, names: [Text]) -> Text {
  (first, second) = encounter.pair
  "tick {encounter.start}: {names[first]} and {names[second]}, by {encounter.cause.name}"
}

fn delay_of(late: Encounter) -> Int {
  :late(delay) = late.outcome else panic("only a late encounter has a delay")
  delay
}

fn ticks(count: Int) -> Text { count.with_noun("tick", "ticks") }

fn average(total: Int, count: Int) -> Text {
  if count == 0 { "-" } else { (F64(total) / F64(count)).to_fixed(1) }
}
