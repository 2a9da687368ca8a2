test "a teleport starts a search, at the known peer nearest to the new spot and at the entry" {
  peers = [word_from(1, 0, standing(-50, 0)), word_from(2, 0, standing(60, 0))]
  var ann = client_at(0, 0, standing(0, 0), peers)
  _ = ann.search(none)
  expect not ann.is_search_due()
  ann.teleport()
  ann.update(1, standing(9000, 0), [])
  expect ann.is_search_due()
  expect ann.search(7).map(sent => sent.to) == [2, 7]
  expect not ann.is_search_due()
}

// The ticks, up to 100, at which a client searches.
fn search_ticks(recheck: Tick, has_contact: Bool) -> List<Int> {
  var ann = Client(0, standing(0, 0), Rules { recheck, timeout: 120 }), ticks = List<Int>()
  for now in 0..=100 {
    inbox: List<Message> = if has_contact { [word_from(1, now, standing(5, 5))] } else { [] }
    ann.update(now, standing(0, 0), inbox)
    if ann.is_search_due() and not ann.search(1).is_empty() { ticks.push(now) }
  }

  ticks
}

expect search_ticks(50, has_contact: true) == [0, 50, 100]
expect search_ticks(0, has_contact: true) == [0]
expect search_ticks(0, has_contact: false) == [0, 30, 60, 90]

test "a search ends, even if two peers each think that the other is nearer" {
  var seeker = client_at(0, 0, standing(0, 0), [])
  ann = client_at(1, 0, standing(900, 0), [word_from(2, 0, standing(10, 0))])
  bob = client_at(2, 0, standing(900, 0), [word_from(1, 0, standing(10, 0))])
  from_ann = ann.answer(seeker.search(1)[0].message)
  expect from_ann.map(sent => sent.to) == [0, 2]
  expect bob.answer(from_ann[1].message).map(sent => sent.to) == [0]
}

test "a search is passed to the peer who is nearest to the seeker, and never to the seeker" {
  var seeker = client_at(0, 0, standing(0, 0), [])
  search = seeker.search(1)[0].message
  peers = [word_from(2, 0, standing(800, 0)), word_from(3, 0, standing(0, 300))]
  ann = client_at(1, 0, standing(900, 0), peers + [search, word_from(4, 0, standing(400, 0))])
  expect ann.answer(search).map(sent => sent.to) == [0, 3]
}
