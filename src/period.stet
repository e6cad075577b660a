// The days of the log that are billed.
import time { Date }
import ./bill { Act }
import ./diary { Event }

// Both days are included, and an end that's none is open.
pub data Period { first: Date?, last: Date? }

fn Period.has(self, date: Date) -> Bool { (@first else date) <= date <= (@last else date) }

// Returns the acts of these days, and then the others. Both are in the log's order.
pub fn Period.divide(self, events: [Event]) -> (List<Act>, List<Act>) {
  claim result.0.map(act => act.event) == events.filter(event => @has(event.date))
  claim result.1.map(act => act.event) == events.filter(event => not @has(event.date))

  var billed = List<Act>(), unbilled = List<Act>()
  for event in events {
    if @has(event.date) { billed.push(Act(event)) } else { unbilled.push(Act(event)) }
  }

  (billed, unbilled)
}
