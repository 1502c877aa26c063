// Helpers that several modules' tests share.
import json
import ./clock { Instant }
import ./itinerary { Flight, MealAboard }
import ./policy { Policy, Tables }

pub const policy_json: Str = embed "../examples/policy.json"

pub fn policy_from(text: Str) -> Policy { Policy.new(json.decode_strict<Tables>(text)) }

pub fn pacific() -> Policy { policy_from(policy_json) }

pub fn instant(text: Str) -> Instant { Instant.read(text) else panic("not a time") }

// Reads a line such as "SYD 2027-03-02T11:00+11:00 LAX 2027-03-02T06:00-08:00". Further words are
// provided meals: "breakfast" at the hotel, or "lunch@2027-03-02T12:30+11:00" aboard.
fn flight(line: Str) -> Flight {
  words = line.words().list()
  var meals = List<MealAboard>(), hotel_meals = List<policy.Name>()
  for word in words[4..] {
    match word.cut('@') {
      (meal, some(at)) => meals.push(MealAboard { meal, at: instant(at) })
      (meal, none) => hotel_meals.push(meal)
    }
  }

  (departs, arrives) = (instant(words[1]), instant(words[3]))
  Flight { from: words[0], to: words[2], departs, arrives, meals, hotel_meals }
}

pub fn flights(lines: [Str]) -> List<Flight> { lines.map(flight) }
