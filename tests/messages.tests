// Checks how each mistake reads.
import routes { Choices, Counted, Finish }
import ./helpers { network_of }

fn message_of<E: Shown>(mistake: fn() fails E) -> Text {
  mistake() catch problem { return "{problem}" }
  "no mistake"
}

test "a bad edge or start says what's wrong" {
  var network = network_of([], node_count: 2)
  expect message_of(() => { network.add_edge(0, 7, [0, 0, 0]) }) == "there's no node 7"
  expect message_of(() => { network.add_edge(0, 1, [0, 0]) })
    == "expected a number for each of 3 resources, but got 2"
  expect message_of(() => { _ = network.search(0, 1, [0, 0, 101]) })
    == "the starting amount of charge is beyond its cap"
}

test "a bad choice names its resource" {
  expect message_of(() => { _ = Choices.new([Counted { resource: "cents", grain: 0 }]) })
    == "the grain of cents is below 1"
  finish = Finish { resource: "cents", worst: 5 }
  expect message_of(() => { _ = Choices.new(finish: [finish, finish]) })
    == "the finish names cents twice"
}
