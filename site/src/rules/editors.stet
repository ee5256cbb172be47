// Who edits each paper, and what the page calls them.
import ./friends { Friends }
import ./paper { Paper }
import ./rivals { temper }

pub type Editor = you | friend | computer(name: Text)

pub fn editor_of(paper: Paper, friends: Friends) -> Editor {
  claim (result is :computer(_)) == not friends.is_person(paper)

  // Among friends nobody is "You", since they all read the same screen.
  claim (result is :you) == (friends.people() == [paper])

  match paper {
    :bugle if friends.is_empty() => :you
    :comet if not friends.comet => :computer("Vesper Crake")
    :lantern if not friends.lantern => :computer("Ambrose Pell")
    else => :friend
  }
}

// Under a paper's title on the scoreboard.
pub fn byline(paper: Paper, friends: Friends) -> Text {
  match editor_of(paper, friends) {
    :you => "You"
    :friend => "A person"
    :computer(name) => if friends.is_empty() { name } else { "{name}, computer" }
  }
}

// The subject of a sentence, as in "You checked it."
pub fn subject(paper: Paper, friends: Friends) -> Text {
  if editor_of(paper, friends) is :you { "You" } else { paper.title }
}

// The same for the final edition, which gives away each computer's temper.
pub fn subject_with_temper(paper: Paper, friends: Friends, seed: Int) -> Text {
  :computer(name) = editor_of(paper, friends) else return subject(paper, friends)
  "{name}, {temper(seed, paper).label},"
}
