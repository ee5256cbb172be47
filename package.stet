stet 56 sha384:658c0ceddce032c2ec93ad0d6c2df790ca35b82e3f3ce2910de0543e517042ed50e513aa28f6096ac7d51be6bb79e9c1

// The sites that the page may load from or send to. It checks each address against this as it runs (stet doc NEEDS, Pages).
limits site
  may connect to self

  // Who may look at a card. The rivals see only a hand, which a claim says is their own.
  // A view gets a hand only from the draft, which gives none while it's covered.
  // The scoreboard gets a card's truth only from a reminder, which gives none that's a secret.
  only site/src/desk/, site/src/rules/reminders may use site/src/rules/story.Story.truth
  only site/src/desk/, site/src/rules/reminders may use site/src/rules/story.Story.is_standing_lie
  only site/src/scoreboard may use site/src/rules/reminders.reminder
  only site/src/desk/ may use site/src/rules/story.Story.is_honest
  only site/src/draft, site/src/rules/rivals may use site/src/rules/game.Game.hand
  only site/src/rules/game may use site/src/rules/cards.deal

  // Only a move prints or checks a story, and only the session makes moves. So a view can't try a
  // check on a copy of the game, to see what it finds.
  only site/src/session may use site/src/rules/moves.play, site/src/rules/moves.History.replay
  only site/src/rules/moves may use site/src/rules/game.Game.print, site/src/rules/game.Game.check
  only site/src/rules/game may use site/src/rules/story.Story.check

  // Only the session saves, so the week that the player is asked about is the one on the page.
  // Only the guard on the save asks about another week.
  only site/src/session may use site/src/saving.save
  only site/src/saving may use site/src/rules/moves.History.town_if_unfinished

  // Every step is taken in pace.stet, which then makes the desk wait. The desk takes one only
  // through StepButton, which ignores a press that comes too soon. The masthead can start a town too.
  only site/src/pace may use site/src/session.make, site/src/draft.lift_cover
  only site/src/pace may use site/src/session.start, site/src/session.start_new_town
  only site/src/app may use site/src/pace.start_new_town_at_once

ui site/
