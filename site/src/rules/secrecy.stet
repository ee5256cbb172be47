// Rivals don't peek. In two games that differ only in cards that nobody has shown, they make the
// same checks. Nothing imports this module, but `stet prove` proves it.
import ./game { Game, same_wariness }
import ./paper { Paper }
import ./rivals { choose_check, is_tempting, ranks_with_or_above }
import ./standing { purse, times_cleared, times_exposed }
import ./story { Story, same_forecast }
import ./suspicion { dossier, is_one_too_many }

// This says nothing of either card's truth.
pub spec fn look_alike(a: Story, b: Story) -> Bool {
  a.paper == b.paper
    and a.day == b.day
    and a.claimed == b.claimed
    and identical(a.sales, b.sales)
    and a.lanes_run == b.lanes_run
    and a.checker == b.checker
    and a.correction == b.correction
}

pub spec fn all_look_alike(a: [Story], b: [Story]) -> Bool {
  a.size == b.size and every i in 0..a.size { look_alike(a[i], b[i]) }
}

// Nor does this say anything of the hands or the decks.
pub spec fn games_look_alike(a: Game, b: Game) -> Bool {
  a.seed == b.seed
    and identical(a.town, b.town)
    and a.day == b.day
    and a.phase == b.phase
    and a.checked_today == b.checked_today
    and all_look_alike(a.stories, b.stories)
}

pub proof fn dossiers_hide_the_cards(a: Game, in_a: Story, b: Game, in_b: Story) {
  require games_look_alike(a, b) and look_alike(in_a, in_b)
  claim dossier(a, in_a) == dossier(b, in_b)

  same_wariness(a, b, in_a.paper)
  same_forecast(in_a, in_b, a.town, a.wariness(in_a.paper))
  same_record(a.stories, b.stories, in_a)
}

pub proof fn checks_ignore_the_cards(a: Game, b: Game, rival: Paper) {
  require games_look_alike(a, b)
  claim choose_check(a, rival) == choose_check(b, rival)

  // A check in either game is made in the other, so one game can't be alone in having none.
  checks_too(a, b, rival)
  checks_too(b, a, rival)
}

// If the rival checks a story in one game, it checks that story in the other.
proof fn checks_too(a: Game, b: Game, rival: Paper) {
  require games_look_alike(a, b)
  claim if choose_check(a, rival) is some(at) { choose_check(b, rival) == at }

  same_purse(a.stories, b.stories, rival)
  if choose_check(a, rival) is some(at) {
    dossiers_hide_the_cards(a, a.stories[at], b, b.stories[at])
    prove b.can_check(rival, at)
    prove is_tempting(b, rival, at)
    prove choose_check(b, rival) is not none
    if choose_check(b, rival) is some(best) {
      dossiers_hide_the_cards(a, a.stories[best], b, b.stories[best])
      prove a.can_check(rival, best)
      prove ranks_with_or_above(a, at, best) and ranks_with_or_above(b, best, at)
    }
  }
}

proof fn same_record(a: [Story], b: [Story], story: Story) {
  require all_look_alike(a, b)
  claim times_exposed(a, story.paper) == times_exposed(b, story.paper)
  claim times_cleared(a, story.paper) == times_cleared(b, story.paper)
  claim is_one_too_many(a, story.paper, story.day, story.claimed)
    == is_one_too_many(b, story.paper, story.day, story.claimed)
}

proof fn same_purse(a: [Story], b: [Story], paper: Paper) {
  require all_look_alike(a, b)
  claim purse(a, paper) == purse(b, paper)
}
