import ./town { Heading }

test "a seed always gives the same town, and another seed a different one" {
  expect invent_town(7) == invent_town(7)
  expect invent_town(7) != invent_town(8)
}

test "gossip can reach every house, and every lane runs both ways" {
  town = invent_town(each(0..30))
  var reached = Set<House>(), waiting: List<House> = [0]
  while waiting.pop() is some(house) {
    if reached.has(house) { continue }
    reached.add(house)
    for neighbor in town.households[house].neighbors {
      expect town.households[neighbor].neighbors.count(other => other == house) == 1
      waiting.push(neighbor)
    }
  }

  expect reached.size == 64
}

test "houses have their own names, and room to be drawn and picked" {
  town = invent_town(each(0..30))
  expect Set.of(town.households.map(household => household.name)).size == 64
  for house in houses() {
    place = town.place(house)
    expect 30.0 < place.x < 930.0 and 50.0 < place.y < 570.0
    expect houses().all(other => other == house or town.place(other).distance_to(place) > 50.0)
    expect town.house_near(Point { x: place.x + 12.0, y: place.y - 12.0 }) == house
  }

  expect town.house_near(Point { x: 0.0, y: 0.0 }) is none
}

test "following the headings leads from any house to any other" {
  town = invent_town(each(0..10))
  beyond = houses().map(house => Heading.all.map(heading => town.house_beyond(house, heading)))
  for start in houses() {
    var reached: List<House> = [start]
    for visited in 0..house_count {
      for next in beyond[reached[visited]] {
        if next is some(house) and not reached.has(house) { reached.push(house) }
      }

      expect reached.size > visited + 1 or reached.size == house_count
    }
  }
}
