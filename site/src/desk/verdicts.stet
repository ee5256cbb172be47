// The night's desk, where the cards that were checked are turned over.
import ../pace { MoveButton }
import ../parts { DeskHeading }
import ../rules/editors
import ../rules/game { day_names, sunday }
import ../rules/headlines { headline }
import ../rules/standing { check_fee }
import ../rules/story { Story }
import ../session
import ./newsstand { Clipping }

pub view Verdicts() {
  live tonight = session.game.checked_today

  <DeskHeading>
    if @tonight.is_empty() { "A quiet night" } else { "The cards are turned" }
  </DeskHeading>
  <div class="pile">
    if @tonight.is_empty() {
      <p>
        "Nobody paid for a check. "
        if session.game.day == sunday {
          "The week’s unchecked stories stand for good."
        } else {
          "Today’s stories stand, for now."
        }
      </p>
    }
    for position in @tonight { <Verdict printed={session.game.stories[position]}/> }
    for position, printed in session.game.stories key position {
      if not printed.is_exposed() or @tonight.has(position) { continue }
      <p class="earlier">
        <b>"{printed.paper.title}, {day_names[printed.day]}. "</b> {how_far(printed)}
      </p>
    }
  </div>
  if session.game.phase == :resting {
    <footer>
      <MoveButton move={:sleep}>
        if session.game.day == sunday { "See the final map" } else { "Next morning" }
      </MoveButton>
    </footer>
  }
}

pub view Verdict(printed: Story) {
  checker = printed.checker else return
  who = editors.subject(checker, session.game.friends)

  <Clipping printed={printed}>
    if printed.is_exposed() {
      <p class="finding"><span class="stamp false">"Exposed"</span> " {who} checked it."</p>
      if session.has_friends { <p>"{checker.title} paid the fee of {check_fee} coins."</p> }
      <p>"The truth: " <i>{headline(printed.subject(), printed.truth())}</i></p>
      <p class="false">{how_far(printed)}</p>
    } else {
      <p class="finding"><span class="stamp true">"Cleared"</span> " {who} checked it."</p>
      <p>"{printed.paper.title} keeps every reader, and the fee of {check_fee} coins."</p>
    }
  </Clipping>
}

fn how_far(printed: Story) -> Text {
  readers = printed.takings.with_noun("reader", "readers")
  "The correction has reached {printed.corrected().size} of {readers}."
}
