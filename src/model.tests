// A slow model that erects a scaffold piece by piece on a grid of whole metres. It has no rule for
// sharing: two pieces are one if they're in the same place. It calls none of the program's code.

pub type Small = Int where 1 <= it <= 4
pub type Way = straight | left | right
pub data Leg { length: Small, lifts: Small, then: Way }

type Place = (Int, Int)

// A horizontal tube's two ends and its lift.
type Tube = (Place, Place, Int)

fn tube(a: Place, b: Place, lift: Int) -> Tube {
  if a < b { (a, b, lift) } else { (b, a, lift) }
}

fn places_between(a: Place, b: Place) -> List<Place> {
  var places = List<Place>()
  for x in min(a.0, b.0)..=max(a.0, b.0) {
    for y in min(a.1, b.1)..=max(a.1, b.1) { places.push((x, y)) }
  }

  places
}

type Site {
  width: Int,
  left: Place,
  right: Place,
  standards: Map<Place, Int> = Map(),
  tubes: Set<Tube> = Set(),
  transoms: Set<Tube> = Set(),
  ground: Set<Place> = Set(),
  has_collided: Bool = false,
}

// Adds a rectangle to the open end, and leaves it by the given side. `joins` is the ground where
// that side may meet what's already built.
fn Site.erect(edit self, length: Int, lifts: Int, way: Way, joins: [Place]) {
  a = @left
  b = @right
  ahead = ((a.1 - b.1) / @width * length, (b.0 - a.0) / @width * length)
  c = (a.0 + ahead.0, a.1 + ahead.1)
  d = (b.0 + ahead.0, b.1 + ahead.1)
  exit = match way {
    :straight => (c, d)
    :left => (a, c)
    :right => (d, b)
  }

  @left = exit.0
  @right = exit.1

  for place in [a, b, c, d] { @standards[place] = max(@standards.get(place) else 0, lifts) }
  for lift in 1..=lifts {
    @tubes.extend([tube(a, b, lift), tube(c, d, lift), tube(a, c, lift), tube(b, d, lift)])
    @transoms.extend([tube(a, b, lift), tube(@left, @right, lift)])
  }

  allowed = places_between(a, b) + places_between(@left, @right).filter(place => joins.has(place))
  for place in places_between(a, d) {
    if @ground.has(place) and not allowed.has(place) { @has_collided = true }
    @ground.add(place)
  }
}

// Returns the quantity for each part's name and metres, with 2 m lifts, or none if it can't be
// built.
pub fn quantities(legs: [Leg], width: Int, is_closed: Bool) -> Map<(Text, Int), Int>? {
  start = ((0, 0), (width, 0))
  var site = Site { width, left: start.0, right: start.1 }
  for index, leg in legs {
    is_joining = is_closed and index == legs.size - 1
    joins: List<Place> = if is_joining { places_between(start.0, start.1) } else { [] }
    site.erect(leg.length, leg.lifts, :straight, joins)
    if leg.then != :straight {
      site.erect(width, max(leg.lifts, legs[(index + 1) % legs.size].lifts), leg.then, joins)
    }
  }

  if site.has_collided or (is_closed and (site.left, site.right) != start) { return none }

  var found = Map<(Text, Int), Int>()
  for _, lifts in site.standards { found.increment(("standard", 2 * lifts)) }
  for piece in site.tubes {
    name = if site.transoms.has(piece) { "transom" } else { "ledger" }
    found.increment((name, places_between(piece.0, piece.1).size - 1))
  }

  found
}
