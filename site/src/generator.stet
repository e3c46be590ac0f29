// Turns a recipe and a seed into a room. The same two always give the same one.
//
// It makes a candidate, surveys what can be done from its start, and puts the pads under the layout
// whose way there is the most fun. The survey finds the shortest ways, so that's the best solution.
import random { Rng }
import ./candidates { random_floor, random_layout }
import ./grid { Cell, Floor }
import ./layouts { Layout }
import ./rooms { Room }
import ./search { Survey, Visit, survey }

pub data Recipe {
  width: Size,
  height: Size,
  blocks: Int,
  crates: Int,
  // How many crates are knocked out of the snake.
  strays: Int,
  // The least that the width and height of the crates' bounding box may add up to.
  min_span: Int = 0,
  // How many layouts to look at for each candidate.
  effort: Int,
  // The limits on the solution. Its finale is the number of crates that its last push moves.
  min_moves: Int,
  min_pushes: Int,
  max_pushes: Int,
  min_finale: Int,
  min_rubs: Int = 0,
}

pub fn generate(recipe: Recipe, seed: Int) -> Room {
  var rng = random.new(seed)
  loop {
    if try_candidate(edit rng, recipe) is some(room) { return room }
  }
}

fn try_candidate(edit rng: Rng, recipe: Recipe) -> Room? {
  floor = random_floor(edit rng, recipe.width, recipe.height, recipe.blocks)
  start = try random_layout(edit rng, floor, recipe.crates, recipe.strays)
  if span(start) < recipe.min_span { return none }
  found = survey(floor, start, recipe.effort, _ => false)
  goals = first_arrivals(found).filter(i => suits(recipe, found.visits[i]))
  best = try goals.max_by(i => flair(start, found.visits[i]))
  pads = footprint(found.visits[best].layout)
  :solved(way) = found.answer(pads) else panic("the pads are under a layout that was visited")
  Room.checked(floor, pads, start, way)
}

fn span(layout: Layout) -> Int {
  (xs, ys) = (layout.crates.map(it => it.at.x).sorted(), layout.crates.map(it => it.at.y).sorted())
  last = layout.crates.size - 1
  (xs[last] - xs[0] + 1) + (ys[last] - ys[0] + 1)
}

// Pads take any crate, so only the first visit to cover a set of squares would be their solution.
fn first_arrivals(found: Survey) -> List<Int> {
  var seen = Set<List<Cell>>(), firsts = List<Int>()
  for i, visit in found.visits {
    if seen.add(footprint(visit.layout)) { firsts.push(i) }
  }

  firsts
}

fn footprint(layout: Layout) -> List<Cell> {
  layout.crates.map(crate => crate.at).sorted_by(cell => (cell.y, cell.x))
}

fn suits(recipe: Recipe, visit: Visit) -> Bool {
  tally = visit.tally
  tally.bends > 0
    and visit.moves >= recipe.min_moves
    and recipe.min_pushes <= tally.pushes <= recipe.max_pushes
    and tally.last_chain >= recipe.min_finale
    and tally.rubs >= recipe.min_rubs
}

// Favors a grand last push, bends along the way and crates that start off their pads.
fn flair(start: Layout, visit: Visit) -> Int {
  empty_pads = visit.layout.crates.count(crate => not start.has_crate(crate.at))
  8 * visit.tally.last_chain + 6 * empty_pads + 2 * visit.tally.bends - visit.moves
}
