// Times the parts of a search that its work limit doesn't count. Each search is compared with one
// of the same size that has little of that part to do, so the machine's speed doesn't matter.
import routes { Network, Resource }

const minutes = Resource { name: "minutes", better: :lower }
const cents = Resource { name: "cents", better: :lower }

fn time_of(network: Network, to: Int, work_limit: Size?) -> Duration {
  began = Clock.monotonic()
  _ = network.search(0, to, network.resources.map(_ => 0), work_limit)
  Clock.monotonic() - began
}

// This leaves room for a busy machine. Quadratic work takes hundreds of times as long.
fn keeps_pace(what: Str, time: Duration, usual: Duration) -> Bool {
  Console.print("{what}: {time.ms()} ms, against {usual.ms()} ms")
  time < usual * 20 + 2s
}

// A depot has a road to each stop on a one-way street that pays a cent a block.
fn paying_street(stops: Size) -> Network {
  var network = Network.new([minutes, cents], stops + 1)
  for stop in 1..=stops { network.add_edge(0, stop, [2 * (stops - stop) + 1, 0]) }
  for stop in 1..stops { network.add_edge(stop + 1, stop, [1, -1]) }
  network
}

// A search only checks for gaining loops if it has no work limit.
fn loop_check_keeps_pace() -> Bool {
  network = paying_street(50_000)
  keeps_pace("a paying street", time_of(network, 1, none), usual: time_of(network, 1, 1 << 40))
}

fn main() -> u8 {
  if loop_check_keeps_pace() { 0 } else { 1 }
}
