// Works out a whole list of trips, or refuses them all, for statements and payrolls alike.
import ./checks { TripError }
import ./itinerary { Trip }
import ./policy { Policy, first_repeat }
import ./statement { Statement }

pub type BatchError = repeated_trip(Text) | trip(id: Text, problem: TripError)

pub BatchError is Shown {
  fn text(self) -> Text {
    match self {
      :repeated_trip(id) => "trip {id} is listed twice"
      :trip(id, problem) => "trip {id}: {problem}"
    }
  }
}

// Hands over each trip's statement in turn, so that only one is in memory at a time.
pub inline fn each_statement(policy: Policy, trips: [Trip], use: fn(Statement)) fails BatchError {
  // A trip that was pasted twice would be paid twice.
  if first_repeat(trips.map(trip => trip.id)) is some(id) { fail :repeated_trip(id) }
  for trip in trips {
    statement = Statement(policy, trip) catch e { fail :trip(trip.id, e) }
    use(statement)
  }
}
