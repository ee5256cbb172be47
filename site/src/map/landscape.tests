import ../rules/survey { invent_town }

test "no garden strays onto a neighbor's land" {
  town = invent_town(each(0..3))
  gardens = Landscape(town).gardens
  for house in houses() {
    expect gardens[house].size >= 3
    for corner in gardens[house] {
      expect houses().min_by(other => town.place(other).distance_to(corner)) == house
    }
  }
}
