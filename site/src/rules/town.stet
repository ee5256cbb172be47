// The town is its households, and the lanes along which they gossip.
import ./point { Point }

pub const house_count = 64
pub const map_width = 960.0
pub const map_height = 600.0

pub type House = Int where 0 <= it < house_count

pub data Household { name: Text, place: Point, neighbors: List<House> = [] }

// The river winds from the top of the map to the bottom.
pub data River { middle: F64, slant: F64, phase: F64 }

pub data Town { name: Text, river: River, households: List<Household> }
  where households.size == house_count

pub fn houses() -> List<House> {
  claim result.size == house_count and every i, house in result { house == i }

  var all = List<House>()
  for house in 0..house_count { all.push(house) }
  all
}

pub fn River.x_at(self, y: F64) -> F64 {
  @middle + @slant * (y - map_height / 2.0) + 42.0 * (y / 85.0 + @phase).sin()
}

pub fn River.separates(self, a: Point, b: Point) -> Bool {
  (a.x < @x_at(a.y)) != (b.x < @x_at(b.y))
}

pub fn Town.place(self, house: House) -> Point { @households[house].place }

// Every lane once, with the lower house first.
pub fn Town.lanes(self) -> List<(House, House)> {
  var lanes = List<(House, House)>()
  for house in houses() {
    for neighbor in @households[house].neighbors {
      if house < neighbor { lanes.push((house, neighbor)) }
    }
  }

  lanes
}

// The house that someone means by pointing here, if any is close enough.
pub fn Town.house_near(self, point: Point) -> House? {
  nearest = try houses().min_by(house => @place(house).distance_to(point))
  if @place(nearest).distance_to(point) <= 48.0 { nearest } else { none }
}

pub table Heading | right: F64 | down: F64 {
  west            | -1.0       | 0.0
  east            | 1.0        | 0.0
  north           | 0.0        | -1.0
  south           | 0.0        | 1.0
}

// The next house that lies more this way than any other way. The distance is measured along and
// then across, so that following the headings toward a house always gets there.
pub fn Town.house_beyond(self, from: House, heading: Heading) -> House? {
  start = @place(from)
  steps = houses().filter_map(house => {
    (right, down) = (@place(house).x - start.x, @place(house).y - start.y)
    along = right * heading.right + down * heading.down
    across = (right * heading.down - down * heading.right).abs()
    if house != from and along >= across { (along + across, house) } else { none }
  })

  steps.min_by(step => step.0).map(step => step.1)
}
