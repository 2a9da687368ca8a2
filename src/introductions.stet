// Whom a client introduces to its neighbors.
import ./contacts { Sighting }
import ./geometry { Distance, Motion, Sector, Tick }
import ./messages { Greeting }
import ./roster { Report }

// A neighbor's greeting, and its motion carried forward to now.
pub data Asker { greeting: read Greeting, motion: Motion }

pub fn Asker.lacks(self, report: Report) -> Bool {
  report.player != @greeting.report.player and not @greeting.contacts.has(report.player)
}

// The peers that the asker lacks, and that are in its sight or about to be.
fn converging(view: [Sighting], asker: Asker, sight: Distance, lookahead: Tick) -> List<Report> {
  view
    .filter(
      peer => asker.lacks(peer.report) and asker.motion.converges(peer.motion, sight, lookahead)
    )
    .map(peer => peer.report)
}

// For each of the asker's sectors, the nearest peer there, if it's nearer than the asker's lookout.
fn better_lookouts(view: [Sighting], asker: Asker) -> List<Report> {
  nearer = view.filter_map(peer => {
    seen = Sighting(asker.motion.position, peer.report, peer.motion, is_confirmed: false)
    reach = asker.greeting.reach[Int(try seen.sector)]
    if reach is some(held) and held <= seen.squared_distance { return none }
    if asker.lacks(peer.report) { seen } else { none }
  })

  Sector.all.filter_map(sector => nearer[try contacts.find_nearest(nearer, sector)].report)
}

pub spec fn names_all_converging(
  introduced: [Report],
  view: [Sighting],
  asker: Asker,
  sight: Distance,
  lookahead: Tick,
) -> Bool {
  every peer in view {
    if asker.lacks(peer.report) and asker.motion.converges(peer.motion, sight, lookahead) {
      introduced.has(peer.report)
    }
  }
}

pub fn choose(view: [Sighting], asker: Asker, sight: Distance, lookahead: Tick) -> List<Report> {
  claim names_all_converging(result, view, asker, sight, lookahead)
  claim every report in result {
    any peer in view { peer.report == report }
  }

  var introduced = converging(view, asker, sight, lookahead)
  for report in better_lookouts(view, asker) { introduced.push_unique(report) }
  introduced
}

// Whom to name in the greeting to a contact. One that's in sight will ask, by greeting back. One
// that's farther may have a nearer lookout this way, and never ask.
pub fn unasked(
  view: [Sighting],
  contact: Sighting,
  sight: Distance,
  lookahead: Tick,
) -> List<Report> {
  if contact.squared_distance <= sight * sight { return [] }
  view
    .filter(
      peer => peer.report.player != contact.report.player
        and contact.motion.converges(peer.motion, sight, lookahead)
    )
    .map(peer => peer.report)
}
