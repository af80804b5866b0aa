import random
import ./chain { chains_of }
import ./contour { Contour, point }
import ./ration { cell_weight }

const everywhere = Bounds.of(point(-1e6, -1e6), point(1e6, 1e6))

fn any_line(edit rng: random.Rng, length: Int) -> Segment {
  from = point(F64(rng.below(100)), F64(rng.below(100)))
  Segment(from, from + point(F64(rng.below(length)), F64(rng.below(2 * length) - length)))
}

// Each line is an area of its own.
fn chains_for(lines: [Segment], margin_of: fn(Size) -> F64) -> List<Chain> {
  var chains = List<Chain>()
  for area, line in lines {
    chains.append(chains_of(area, Contour.line(line.from, line.to), [], margin_of(area)))
  }

  chains
}

fn edge_index(chains: [Chain], room: Int) -> EdgeIndex {
  EdgeIndex { ..EdgeIndex(chains, everywhere), tree: Tree(chains, everywhere, room) }
}

fn area_index(chains: [Chain], room: Int) -> AreaIndex {
  AreaIndex(chains, everywhere, room - room_for(chains))
}

fn EdgeIndex.search(edit self, line: Segment) -> List<Segment> {
  var given = List<Segment>()
  _ = @any(line, (edge, _) => {
    given.push(edge)
    false
  })

  given
}

// It also expects that no area is given twice.
fn AreaIndex.search(edit self, line: Segment, first: Size) -> List<(Size, Presence)> {
  var given = List<(Size, Presence)>()
  _ = @any(line, first, (area, presence) => {
    given.push((area, presence))
    false
  })

  expect Set.of(given.map(one => one.0)).size == given.size
  given
}

// How many entries the latest search had to look at.
fn EdgeIndex.work(self) -> Int { @found.cells.sum(number => @tree.cells[number].entries.size) }

// Splits the cells of a search, without waiting for them to fall due.
fn split_now(edit tree: Tree, found: Found) {
  for number in found.cells { tree.split(number) }
}

fn weight(tree: Tree) -> Int { tree.cells[1..].sum(cell => cell_weight + cell.entries.size) }

test "each edge or area that's near is tried once, and the cells keep to their room" (seed: Int) {
  var rng = random.new(seed)
  lines = List.filled_by(60, _ => any_line(edit rng, 40))
  room = each(300, 100_000)
  chains = chains_for(lines, area => F64(area % 4))
  var by_edge = edge_index(chains, room), by_area = area_index(chains, room)
  for _ in 0..150 {
    (line, first) = (any_line(edit rng, 20), rng.below(20))
    tried = by_edge.search(line)
    areas = by_area.search(line, first)
    expect areas.all(((area, presence)) => area >= first and presence is :possible)
    for area, other in lines {
      (count, copies) = (tried.count(one => one == other), lines.count(one => one == other))
      expect count <= copies
      if line.part_near(other, F64(area % 4) + 1e-7) is not none {
        expect count > 0 and areas.has((area, :possible)) == (area >= first)
      }
    }

    expect weight(by_edge.tree) <= lines.size + room and weight(by_area.tree) <= lines.size + room
  }
}

// Its corners are on a coarse grid, so edges often run through each other's corners, and along
// cuts.
fn any_contour(edit rng: random.Rng) -> Contour {
  points = List.filled_by(rng.below(7), _ => point(F64(rng.below(9)), F64(rng.below(9))) * 12.0)
  Contour { points, is_closed: rng.below(5) > 0 }
}

fn is_inside(at: Point, contour: Contour) -> Bool {
  var angle = 0.0
  for index, from in contour.points {
    to = contour.points[(index + 1) % contour.points.size]
    angle += (from - at).cross(to - at).atan2((from - at).dot(to - at))
  }

  contour.is_closed and (angle / 2.0).cos() < 0.0
}

test "the areas that are around a place are found, however finely the cells are split" (seed: Int) {
  var rng = random.new(seed)
  shapes = List.filled_by(5, _ => List.filled_by(1 + rng.below(4), _ => any_contour(edit rng)))
  chains = List.filled_by(5, area => chains_of(area, shapes[area][0], shapes[area][1..], 0.0))
  var all = AreaIndex(chains.flat_map(own => own), everywhere, 1 << 20)
  var alone = chains.map(own => edge_index(own, 1 << 20))
  for _ in 0..100 {
    at = point(rng.float(), rng.float()) * 120.0 - point(12.0, 12.0)
    if all.tree.chains.any(chain => chain.edges.any(edge => edge.is_within(1e-5, at))) { continue }
    found = all.search(Segment(at, at), 0)
    for area, contours in shapes {
      is_around = is_inside(at, contours[0]) and not contours[1..].any(hole => is_inside(at, hole))
      expect found.has((area, :all_around)) == is_around and not found.has((area, :possible))
      expect alone[area].encloses(at) == is_around
      split_now(edit alone[area].tree, alone[area].found)
    }

    split_now(edit all.tree, all.found)
  }
}

// A short step often stays in the last one's clearing, even if it's for other areas.
test "a wandering line is told of each area that's near it or around it" (seed: Int) {
  var rng = random.new(seed)
  shapes = List.filled_by(4, _ => [any_contour(edit rng), any_contour(edit rng)])
  chains =
    List.filled_by(4, area => chains_of(area, shapes[area][0], shapes[area][1..], F64(area % 2)))
  var index = AreaIndex(chains.flat_map(own => own), everywhere, 0)
  var at = point(50.0, 50.0), first = 0
  for _ in 0..200 {
    step = Segment(at, at + point(rng.float() - 0.5, rng.float() - 0.5) * 6.0)
    if rng.below(4) == 0 { first = rng.below(4) }
    told = index.search(step, first)
    expect told.all(one => one.0 >= first)
    for area in first..4 {
      edges = chains[area].flat_map(chain => chain.edges)
      is_near = edges.any(edge => step.part_near(edge, F64(area % 2) + 1e-7) is not none)
      is_around = is_inside(at, shapes[area][0]) and not is_inside(at, shapes[area][1])
      if is_near or is_around { expect told.any(one => one.0 == area) }
      if told.has((area, :all_around)) { expect is_around and not is_near }
    }

    if rng.below(8) == 0 { split_now(edit index.tree, index.found) }
    at = step.to
  }
}

test "slanting lines that are far away are soon passed over" {
  lines = List.filled_by(1000, item => Segment(point(F64(item), 0.0), point(F64(item) + 1e4, 1e4)))
  var index = edge_index(chains_for(lines, _ => 1.0), 32_000)
  dot = Segment(point(3000.0, 5000.0), point(3000.0, 5000.0))
  for _ in 0..100 { expect index.search(dot).is_empty() }
  expect index.work() == 0
}

test "a place between long lines that run side by side soon has few to try" (
  degrees: u8,
  seed: Int,
) {
  heading = point(F64(degrees).to_radians().cos(), F64(degrees).to_radians().sin())
  lines = List.filled_by(200, lane => {
    Segment(point(0.0, F64(lane)).rotate(heading), point(1e5, F64(lane)).rotate(heading))
  })

  var rng = random.new(seed), index = edge_index(chains_for(lines, _ => 0.1), 4800), work = 0
  for search in 0..2000 {
    at = point(rng.float() * 1e5, F64(rng.below(200)) + 0.5).rotate(heading)
    expect index.search(Segment(at, at)).is_empty()
    if search >= 1000 { work += index.work() }
  }

  expect work < 20 * 1000
}

// A cut beside one of the short edges would part them from the whole cell, and leave an empty one.
test "short edges that are beyond the limits don't keep long ones from being parted" {
  lines = List.filled_by(1000, n => {
    (start, height) = (point(F64(n) * 100.0, 0.0), point(1e6, 1e6))
    if n % 5 == 0 {
      Segment(start - height, start + height)
    } else {
      Segment(start + point(0.0, 3e6), start + point(1.0, 3e6))
    }
  })

  var index = edge_index(chains_for(lines, _ => 0.0), 320_000), work = 0
  for search in 0..2000 {
    y = F64(search * 613 % 1999 - 1000) * 800.0
    at = point(y + F64(search * 7919 % 200) * 500.0 + 250.0, y)
    expect index.search(Segment(at, at)).is_empty()
    if search >= 1000 { work += index.work() }
  }

  expect work < 20 * 1000
}

test "splitting stops where many edges meet" {
  lines = List.filled_by(9, item => Segment(point(0.0, 0.0), point(F64(item), 9.0)))
  var index = edge_index(chains_for(lines, _ => 0.0), 1_000_000)
  dot = Segment(point(0.0, 0.0), point(0.0, 0.0))
  for _ in 0..5000 {
    expect index.search(dot).size == 9
    _ = index.encloses(dot.to)
  }

  expect index.tree.cells.size < 200
}
