import random

fn any_line(edit rng: random.Rng, length: Int) -> Segment {
  from = point(F64(rng.below(100)), F64(rng.below(100)))
  Segment(from, from + point(F64(rng.below(length)), F64(rng.below(2 * length) - length)))
}

fn index_of(lines: [Segment], room: Int) -> Index {
  boxes = lines.map(line => Bounds.of(line.from, line.to))
  Index(boxes, Bounds.of(point(-1e6, -1e6), point(1e6, 1e6)), room, few: 4)
}

fn Index.search(
  edit self,
  lines: [Segment],
  line: Segment,
  distance: F64,
  first: Size,
) -> List<Size> {
  var tried = List<Size>()
  @refine((item, center, radius) => lines[item].is_within(radius, center))
  _ = @any_near(line, distance, first, item => {
    tried.push(item)
    false
  })

  tried
}

test "each item that's near is tried once, and the cells keep to their room" (seed: Int) {
  var rng = random.new(seed)
  lines = List.filled_by(60, _ => any_line(edit rng, 40))
  var index = index_of(lines, each(300, 100_000))
  for _ in 0..150 {
    (line, distance, first) = (any_line(edit rng, 20), F64(rng.below(4)) + 1e-7, rng.below(20))
    tried = index.search(lines, line, distance, first)
    for item, other in lines {
      count = tried.count(one => one == item)
      expect count <= if item < first { 0 } else { 1 }
      if item >= first and line.part_near(other, distance) is not none { expect count == 1 }
    }

    expect index.cells[1..].sum(cell => cell_weight + cell.items.size) <= lines.size + index.room
  }
}

test "slanting lines that are far away are soon passed over" {
  lines = List.filled_by(1000, item => Segment(point(F64(item), 0.0), point(F64(item) + 1e4, 1e4)))
  var index = index_of(lines, 32_000)
  dot = Segment(point(3000.0, 5000.0), point(3000.0, 5000.0))
  expect List.filled_by(100, _ => index.search(lines, dot, 1.0, 0).size).last() == 0
}

test "splitting stops where many items meet" {
  lines = List.filled_by(9, item => Segment(point(0.0, 0.0), point(F64(item), 9.0)))
  var index = index_of(lines, 1_000_000)
  dot = Segment(point(0.0, 0.0), point(0.0, 0.0))
  for _ in 0..5000 { expect index.search(lines, dot, 0.0, 0).size == 9 }
  expect index.cells.size < 200
}
