test "a greeting names those who converge with a contact that's out of sight, and nobody else" (
  others: [Walker; 12],
) {
  now = each(0, 10)
  ids = List.filled_by(others.size, id => id)
  cy = client_at(20, now, standing(0, 0), ids.map(id => word_from(id, 0, others[id].motion(0))))
  for sent in cy.greet() {
    :greeting(_, introduced) = sent.message else panic("a client greets with greetings")
    contact = others[sent.to]
    is_far = not contact.at(now).is_within(100, Point { x: 0, y: 0 })
    ticks = List.filled_by(16, ahead => now + ahead)
    expect introduced.map(report => report.player) == ids.filter(
      id => is_far
        and id != sent.to
        and ticks.any(tick => contact.at(tick).is_within(100, others[id].at(tick)))
    )
  }
}
