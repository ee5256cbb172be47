// The evening's desk, where the player may pay to check a rival's story.
import icons { Icon }
import ../pace { MoveButton, StepButton }
import ../parts { DeskHeading }
import ../rules/game { day_names }
import ../rules/standing { check_fee, purse }
import ../rules/story { Story }
import ../rules/suspicion { dossier }
import ../session
import ../spotlight
import ./newsstand { Clipping }
import ./verdicts { Verdict }

pub view Checking() {
  live coins = purse(session.game.stories, session.player)

  <DeskHeading>
    if session.has_friends {
      "{session.player.title}’s turn to check"
    } else {
      "Do you believe them?"
    }
  </DeskHeading>
  <p>
    if @coins < check_fee {
      "A check costs {check_fee} coins, and you have {@coins}."
    } else if session.game.checkable(session.player).is_empty() {
      "There’s nothing left to check."
    } else {
      "You may check one story, for {check_fee} coins. If it’s exaggerated, your correction chases it. "
      "If it’s honest, its paper keeps your fee."
    }
  </p>
  <div class="pile">
    for position in session.game.checked_today {
      <Verdict printed={session.game.stories[position]}/>
    }
    for position, printed in reverse session.game.stories key position {
      if printed.paper == session.player or printed.checker is not none { continue }
      <Suspect position={position} printed={printed}/>
    }
  </div>
  <footer><MoveButton move={:check_nothing}>"Check nothing tonight"</MoveButton></footer>
}

view Suspect(position: Size, printed: Story) {
  live seen = dossier(session.game, printed)

  <Clipping
    printed={printed}
    on.pointerenter={spotlight.show_trail(position)}
    on.pointerleave={spotlight.hide_trail()}
  >
    <div class="evidence">
      <p>
        <b>"{@seen.doubt()}%"</b>
        if session.has_friends { " doubt, as a rule of thumb. " } else { " doubt. " }
        "A correction could reach "
        <b>{@seen.reach.with_noun("reader", "readers")}</b> "."
        if @seen.is_one_too_many {
          <span class="false">" More big claims than big cards!"</span>
        }
      </p>
      <StepButton
        class="small outlined"
        aria-label="Check {printed.paper.title}’s {day_names[printed.day]} story"
        disabled={not session.game.can_check(session.player, position)}
        on.focus={spotlight.show_trail(position)}
        on.blur={spotlight.hide_trail()}
        step={:make(:check(position))}
      >
        <Icon name={icons.search}/> "Check"
      </StepButton>
    </div>
  </Clipping>
}
