// Plans a drive to an island in an electric car, trading time against money and charge.
import routes { Entry, Network, Resource, Route }
import unicode

table Place | title: Str {
  home      | "Home"
  services  | "Services"
  charger   | "Fast charger"
  village   | "Village"
  ferry     | "Ferry"
  island    | "Island"
}

fn add_road(edit map: Network, from: Place, to: Place, minutes: Int, euros: Int, kwh: Int) {
  map.add_edge(Int(from), Int(to), [minutes, euros, kwh])
}

fn road_map() -> Network {
  resources = [
    Resource { name: "minutes", better: :lower },
    Resource { name: "euros", better: :lower, limit: 80 },
    Resource { name: "kWh", better: :higher, limit: 0, cap: 50 },
  ]

  var map = Network.new(resources, Place.all.size)
  add_road(edit map, :home, :services, minutes: 60, euros: 9, kwh: -30)
  add_road(edit map, :home, :village, minutes: 130, euros: 0, kwh: -22)
  add_road(edit map, :services, :island, minutes: 55, euros: 35, kwh: -28)  // The toll bridge.
  add_road(edit map, :services, :ferry, minutes: 35, euros: 0, kwh: -16)
  add_road(edit map, :village, :ferry, minutes: 45, euros: 0, kwh: -14)
  add_road(edit map, :ferry, :island, minutes: 40, euros: 12, kwh: 0)

  // A refill that has a price is a side trip, which a route takes only if it's worth it.
  add_road(edit map, :services, :charger, minutes: 25, euros: 20, kwh: 0)
  add_road(edit map, :charger, :services, minutes: 0, euros: 0, kwh: 0)
  map.set_refill(Int(Place.charger), "kWh", cap: 45)

  // The village has a small free charger, and the ferry boards from minute 150 to minute 180.
  map.set_refill(Int(Place.village), "kWh", cap: 50, amount: 5)
  map.set_window(Int(Place.ferry), "minutes", low: 150, high: 180)
  map
}

fn describe(entry: Entry) -> Text {
  var parts = List<Text>()
  movements = [
    (entry.change, ""),
    (-entry.spilled, " spilled"),
    (entry.waited, " waiting"),
    (entry.refilled, " refill"),
  ]
  for (amount, word) in movements {
    if amount != 0 {
      parts.push("{if amount > 0 { "+" } else { "" }}{amount}{word}")
    }
  }

  if parts.is_empty() { "{entry.after}" } else { "{entry.after} ({parts.join(", ")})" }
}

fn print_ledger(map: Network, route: Route) {
  var rows: List<List<Text>> = [[""] + map.resources.map(resource => resource.name)]
  for step in route.ledger() {
    rows.push([copy Place.all[step.node].title] + step.entries.map(entry => describe(entry)))
  }

  Console.print(unicode.format_table(rows, []))
}

fn main() {
  map = road_map()
  found = match map.search(
    Int(Place.home),
    Int(Place.island),
    start: [0, 0, 40],
    work_limit: 10_000,
  ) {
    :complete(all) => all
    :incomplete(so_far) => {
      Console.print("The search was cut short, so there may be better routes than these.\n")
      so_far
    }
  }

  for route in found { print_ledger(map, route) }
}
