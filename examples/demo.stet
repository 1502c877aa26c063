// Calls the library from Stet, and prints what the example's trip is paid in each currency.
import json
import /src/itinerary { Trip }
import /src/money
import /src/policy { Policy, Tables }
import /src/statement { Statement }

const policy_json: Str = embed "policy.json"
const trips_json: Str = embed "trips.json"

fn main() {
  policy = Policy(json.decode_strict<Tables>(policy_json))
  for trip in json.decode_strict<List<Trip>>(trips_json) {
    for section in Statement(policy, trip).currencies {
      total = money.format(section.totals.total, section.currency)
      Console.print("{trip.id} {section.currency} {total}")
    }
  }
}
