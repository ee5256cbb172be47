// Which papers are edited by people, and the order in which everyone goes.
import json { Json }
import ./game { Day }
import ./paper { Paper }

// The Bugle is always a person. Each of the others is a friend, or else the computer.
pub data Friends { comet: Bool = false, lantern: Bool = false }
pub Friends is Json

// Reads a list such as "comet,lantern", and ignores any other words in it.
pub fn Friends.from_names(names: Str) -> Friends {
  words = names.split(',').list().map(word => word.trim())
  Friends { comet: words.has("comet"), lantern: words.has("lantern") }
}

pub fn Friends.names(self) -> Text { @people()[1..].map(paper => paper.name).join(",") }

pub fn Friends.is_empty(self) -> Bool { not @comet and not @lantern }

pub fn Friends.has_computer(self) -> Bool { not @comet or not @lantern }

pub fn Friends.is_person(self, paper: Paper) -> Bool {
  match paper {
    :bugle => true
    :comet => @comet
    :lantern => @lantern
  }
}

pub fn Friends.people(self) -> List<Paper> { Paper.all.filter(paper => @is_person(paper)) }

// Each day, yesterday's first person goes last.
pub fn Friends.people_in_turn(self, day: Size) -> List<Paper> {
  // Every person is in it once, and no computer is.
  claim every paper: Paper {
    result.count(one => one == paper) == if @is_person(paper) { 1 } else { 0 }
  }

  claim result.size == @people().size

  people = @people()
  first = day % people.size
  people[first..] + people[..first]
}

pub proof fn first_goes_last(friends: Friends, day: Day) {
  claim friends.people_in_turn(0)
    == [Paper.bugle, :comet, :lantern].filter(paper => friends.is_person(paper))

  spec yesterday = friends.people_in_turn(day)
  claim friends.people_in_turn(day + 1) == yesterday[1..] + yesterday[..1]
}

// They swap each day, since whoever goes first gets the pick of the stories to check.
pub fn Friends.computers_in_turn(self, day: Size) -> List<Paper> {
  claim every paper: Paper {
    result.count(one => one == paper) == if @is_person(paper) { 0 } else { 1 }
  }

  both: List<Paper> = if day % 2 == 0 { [:comet, :lantern] } else { [:lantern, :comet] }
  both.filter(paper => not @is_person(paper))
}
