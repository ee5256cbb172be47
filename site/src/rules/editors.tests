fn names(paper: Paper, friends: Friends) -> Text {
  "{byline(paper, friends)} / {subject(paper, friends)} / {subject_with_temper(paper, friends, 7)}"
}

const with_comet = Friends { comet: true }

test names {
  :bugle, Friends {}   => "You / You / You"
  :comet, Friends {}   => "Vesper Crake / The Comet / Vesper Crake, a chancer,"
  :bugle, with_comet   => "A person / The Bugle / The Bugle"
  :comet, with_comet   => "A person / The Comet / The Comet"
  :lantern, with_comet => "Ambrose Pell, computer / The Lantern / Ambrose Pell, a stickler,"
}
