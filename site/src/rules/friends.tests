fn order(friends: Friends, day: Size) -> Text {
  everyone = friends.people_in_turn(day) + friends.computers_in_turn(day)
  everyone.map(paper => paper.name).join(" ")
}

test order {
  Friends {}, 0                             => "bugle comet lantern"
  Friends {}, 1                             => "bugle lantern comet"
  Friends { comet: true }, 1                => "comet bugle lantern"
  Friends { comet: true }, 2                => "bugle comet lantern"
  Friends { lantern: true }, 0              => "bugle lantern comet"
  Friends { lantern: true }, 1              => "lantern bugle comet"
  Friends { comet: true, lantern: true }, 1 => "comet lantern bugle"
  Friends { comet: true, lantern: true }, 2 => "lantern bugle comet"
  Friends { comet: true, lantern: true }, 6 => "bugle comet lantern"
}

test "a list of friends reads back as it was written" (friends: Friends) {
  expect Friends.from_names(friends.names()) == friends
}

expect Friends.from_names("lantern,goose,comet,comet").names() == "comet,lantern"
expect Friends.from_names("bugle, lantern").names() == "lantern"
expect Friends.from_names("comets,,lanternfish").is_empty()
