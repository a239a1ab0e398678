// Shares out the lanes of the corridors that arrows run along.

// A stretch of a corridor, which includes both of its ends.
pub data Span { from: Int, to: Int }

pub fn Span.between(a: Int, b: Int) -> Span { Span { from: min(a, b), to: max(a, b) } }

// Takes the first lane that's free along the whole span, which may be a new one.
fn take_lane(edit lanes: List<List<Span>>, span: Span) -> Int {
  // Nothing that was already in that lane touches the span.
  claim if result < (old lanes).size {
    every other in (old lanes)[result] { other.to < span.from or span.to < other.from }
  }

  claim 0 <= result < lanes.size and lanes[result].last() == span

  free = lanes.find_where(lane => lane.all(other => other.to < span.from or span.to < other.from))
  at = free else lanes.size
  if at == lanes.size { lanes.push([]) }
  lanes[at].push(span)
  at
}

// What each user of each corridor needs of it.
pub type Demand<Corridor: Key + Copy + Owned, User: Key + Copy + Owned> {
  spans: Map<(Corridor, User), Span>,
}

pub fn Demand.new<Corridor: Key + Copy + Owned, User: Key + Copy + Owned>() -> Demand<Corridor, User> {
  Demand { spans: Map() }
}

// A user has one lane in a corridor, which covers all that it asks for there.
pub fn Demand.ask(edit self, corridor: Corridor, user: User, span: Span) {
  edit whole = @spans.get_or_insert((corridor, user), span)
  whole = Span { from: min(whole.from, span.from), to: max(whole.to, span.to) }
}

pub type Lanes<Corridor: Key + Copy + Owned, User: Key + Copy + Owned> {
  numbers: Map<(Corridor, User), Int>,
  taken: Map<Corridor, List<List<Span>>>,
}

// Short spans get the low lanes, so that longer ones go around them and don't cross them.
pub fn Demand.share_out(self) -> Lanes<Corridor, User> {
  var lanes = Lanes<Corridor, User> { numbers: Map(), taken: Map() }
  for entry in @spans.entry_list().sorted_by(entry => entry.value.to - entry.value.from) {
    edit corridor = lanes.taken.get_or_insert(entry.key.0, [])
    lanes.numbers[entry.key] = take_lane(edit corridor, entry.value)
  }

  lanes
}

pub fn Lanes.number(self, corridor: Corridor, user: User) -> Int { @numbers[(corridor, user)] }

pub fn Lanes.count(self, corridor: Corridor) -> Int { @taken.get(corridor)?.size else 0 }

test "spans that touch get different lanes, and the others share" {
  var demand = Demand<Int, Int>()
  for user, (a, b) in [(0, 9), (1, 2), (4, 3), (2, 2)] { demand.ask(0, user, Span.between(a, b)) }
  demand.ask(0, 3, Span.between(3, 3))
  demand.ask(1, 0, Span.between(0, 9))
  lanes = demand.share_out()
  expect [0, 1, 2, 3].map(user => lanes.number(0, user)) == [2, 0, 0, 1]
  expect [0, 1, 2].map(corridor => lanes.count(corridor)) == [3, 1, 0]
}
