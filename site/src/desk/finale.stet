// The desk at the end of the week.
import ../pace { StepButton }
import ../parts { DeskHeading }
import ../rules/editors
import ../rules/headlines { headline }
import ../rules/paper { titles }
import ../rules/standing { Standing, burners, winners }
import ../rules/town { house_count }
import ../session
import ./archive { Archive }
import ./newsstand { Clipping }

pub view Finale() {
  var is_archive_open = false

  <Outcome/>
  <div class="pile">
    <ol class="ranking">
      for one in session.standings.sorted_by(other => -other.score()) { <Character one={one}/> }
    </ol>
    <BestLie/>
  </div>
  <button class="outlined" on.click={@is_archive_open = true}>"Turn over every card"</button>
  <footer>
    <StepButton class="outlined" step={:replay}>"Replay this town"</StepButton>
    <StepButton class="primary" step={:new_town(session.game.friends)}>
      "Play a new town"
    </StepButton>
  </footer>
  if @is_archive_open { <Archive on.close={@is_archive_open = false}/> }
}

view Outcome() {
  won = winners(session.standings)
  burned = burners(session.standings)

  <div class="outcome">
    <p class="kicker">"Final edition"</p>
    <DeskHeading>
      if won is [winner] and editors.editor_of(winner, session.game.friends) is :you {
        "You win the town!"
      } else {
        "{titles(won)} {if won.size == 1 { "wins" } else { "share" }} the town"
      }
    </DeskHeading>
    <p class="burner">
      if burned.first() is some(worst) {
        lost = session.standings[Int(worst)].burned
        each_one = if burned.size > 1 { "each " } else { "" }
        "{titles(burned)} burned it, {each_one}losing {lost} of {house_count} households."
      } else {
        "Nobody burned it. The town still believes every word."
      }
    </p>
  </div>
}

view Character(one: Standing) {
  own = session.game.stories.filter(printed => printed.paper == one.paper)
  lies = own.count(printed => not printed.is_honest())
  who = editors.subject_with_temper(one.paper, session.game.friends, session.game.seed)

  <li class="{one.paper.name}">
    <b>"{one.paper.title}, {one.score().with_noun("point", "points")}"</b>
    if lies == 0 {
      "{who} never once exaggerated."
    } else {
      "{who} exaggerated {lies} of {own.size} stories and got away with {lies - one.exposed}."
    }
  </li>
}

view BestLie() {
  lies = session.game.stories.filter(one => one.is_standing_lie())
  best = lies.max_by(one => one.takings) else return

  <Clipping printed={best}>
    <p>"The biggest lie that got away fooled {best.takings.with_noun("reader", "readers")}."</p>
    <p>"The truth: " <i>{headline(best.subject(), best.truth())}</i></p>
  </Clipping>
}
