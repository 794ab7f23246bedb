// What matters to a caller at the goal.
part of routes

// The worst total of a resource that a route may end with, after the goal's refill. Unlike a
// window, it doesn't stop a route from passing through the goal and coming back.
pub data Finish { resource: Text, worst: Int }

// These only name resources, so they suit any network that has those.
pub type Choices { finish: List<Finish> = [] }

// Each Text is a resource's name. An unknown one is a Problem, which `search` reports.
pub type BadChoice = repeated_finish(Text)

BadChoice is Shown {
  fn text(self) -> Text {
    match self {
      :repeated_finish(name) => "the finish names {name} twice"
    }
  }
}

pub fn Choices.new(finish: [Finish] = []) -> Choices fails BadChoice {
  if first_repeat(finish.map(each => each.resource)) is some(name) { fail :repeated_finish(name) }
  Choices { finish }
}

fn first_repeat(names: [Text]) -> Text? {
  var seen = Set<Text>()
  for name in names {
    if not seen.add(name) { return name }
  }

  none
}

// Choices, as they apply to one network. Each `at` is a resource's position there.
type Criteria { finish: List<Bound> }

type Bound { at: Size, better: Better, worst: Int }

fn Network.criteria(self, choices: Choices) -> Criteria fails Problem {
  var finish = List<Bound>()
  for each in choices.finish {
    at = @position_of(each.resource)
    finish.push(Bound { at, better: @resources[at].better, worst: each.worst })
  }

  Criteria { finish }
}

fn Criteria.accepts(self, totals: [Int]) -> Bool {
  not @finish.any(bound => bound.better.beats(bound.worst, totals[bound.at]))
}
