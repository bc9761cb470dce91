// The shapes of an evening's mountains, as SVG paths. They're scenery, and no rule depends on them.
import random { Rng }
import ./evening { Alp, Evening }

pub const width = 1600.0
pub const height = 560.0
pub const shore = 470.0

const levels = 6
const ribs = 5

pub data Point { x: F64, y: F64 }

pub data Mountain {
  key alp: Alp,
  summit: Point,
  pasture: Point,
  outline: Text,
  snow: Text = "",
  half_shade: Text = "",
  full_shade: Text = "",
}

// The range runs from the nearest herder on the left to the farthest on the right.
pub fn x_at(meters: F64, company: Int) -> F64 {
  nearest = F64(Alp.all[0].meters)
  farthest = F64(Alp.all[company - 1].meters)
  spread = 440.0 + 130.0 * F64(company)
  890.0 + spread * ((meters - nearest) / (farthest - nearest) - 0.5)
}

pub fn range_of(tonight: Evening) -> List<Mountain> {
  var rng = random.new(-tonight.number)
  tonight.herders.map(herder => {
    x = x_at(F64(herder.alp.meters), tonight.herders.size)
    raise(edit rng, herder.alp, summit: Point { x, y: 135.0 + wobble(edit rng, 35.0) })
  })
}

fn raise(edit rng: Rng, alp: Alp, summit: Point) -> Mountain {
  rows = List.filled_by(levels + 1, level => contour(edit rng, summit, level))
  skyline = rows.reversed().map(row => row[0]) + rows.map(row => row[ribs - 1])
  pasture = Point { x: summit.x, y: 372.0 - 9.0 * F64(Int(alp)) }
  var mountain = Mountain { alp, summit, pasture, outline: polygon(skyline) }
  for level in 0..levels {
    (above, below) = (rows[level], rows[level + 1])
    for rib in 0..ribs - 1 {
      mountain.add_facet(edit rng, [above[rib], below[rib], below[rib + 1]], level, rib)
      mountain.add_facet(edit rng, [above[rib], below[rib + 1], above[rib + 1]], level, rib)
    }
  }

  mountain
}

// The points where one level of a mountain crosses its ribs, from left to right.
fn contour(edit rng: Rng, summit: Point, level: Int) -> List<Point> {
  depth = F64(level) / F64(levels)
  reach = 250.0 * depth + 130.0 * depth * depth
  roughness = if 0 < level < levels { 19.0 } else { 0.0 }
  List.filled_by(ribs, rib => Point {
    x: summit.x + reach * (F64(rib) / 2.0 - 1.0 + wobble(edit rng, 0.16)),
    y: summit.y + (shore - summit.y) * depth + wobble(edit rng, roughness),
  })
}

// Snow thins out on the way down, and the light comes from the left.
fn Mountain.add_facet(edit self, edit rng: Rng, corners: [Point], level: Int, rib: Int) {
  facet = polygon(corners)
  if level + rng.below(2) < 3 { @snow += facet }
  match rib + rng.below(3) {
    0..=1 => {}
    2..=3 => @half_shade += facet
    else => @full_shade += facet
  }
}

// The grassy hill that a herder stands on.
pub fn knoll(top: Point) -> Text {
  drop = shore - top.y
  "M{top.x - 250.0} {shore}c130 -20 150 {-drop} 225 {-drop}h50c80 0 120 {drop - 25.0} 260 {drop}Z"
}

// A jagged line of far summits, all the way across.
pub fn ridge(seed: Int, top: F64) -> Text {
  var rng = random.new(seed)
  crest = List.filled_by(33, i => Point {
    x: F64(i - 1) * width / 30.0 + wobble(edit rng, 18.0),
    y: top + 28.0 * F64(i % 2) + 24.0 * (F64(i + seed) * 0.7).sin() + wobble(edit rng, 16.0),
  })

  polygon(crest + [Point { x: width, y: shore }, Point { x: 0.0, y: shore }])
}

// Rolling hills, with firs along their tops.
pub fn forest(seed: Int, top: F64) -> Text {
  var rng = random.new(seed)
  treeline = List.filled_by(321, i => {
    x = F64(i) * width / 320.0
    hill = top + 13.0 * (x / 130.0 + F64(seed)).sin() + 6.0 * (x / 47.0).sin()
    Point { x, y: hill - F64(i % 2) * (12.0 + wobble(edit rng, 6.0)) }
  })

  polygon(treeline + [Point { x: width, y: shore }, Point { x: 0.0, y: shore }])
}

pub fn stars() -> List<Point> {
  var rng = random.new(0)
  List.filled_by(90, _ => Point { x: width * rng.float(), y: 60.0 + 200.0 * rng.float() })
}

// Figures are laid over the landscape by percentages, so that they don't stretch when it does.
pub fn Point.left(self) -> F64 { 100.0 * @x / width }
pub fn Point.top(self) -> F64 { 100.0 * @y / height }

fn wobble(edit rng: Rng, most: F64) -> F64 { most * (2.0 * rng.float() - 1.0) }

fn polygon(corners: [Point]) -> Text {
  "M{corners.map(corner => "{corner.x.to_fixed(0)} {corner.y.to_fixed(0)}").join("L")}Z"
}
