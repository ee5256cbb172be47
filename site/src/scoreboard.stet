// Each paper's score, and the cards that it has printed.
import icons { Icon }
import ./draft
import ./rules/editors
import ./rules/game { day_names, sunday }
import ./rules/headlines { headline }
import ./rules/reminders { Reminder, reminder }
import ./rules/standing { Standing, points_per_household }
import ./rules/story { Story }
import ./session
import ./spotlight { CardButton, CardTip }

pub view Scoreboard() {
  <div class="papers">
    for one in session.standings { <PaperPanel one={one}/> }
    if spotlight.tip_position is some(position) {
      <CardTip
        key={position}
        position={position}
        words={face_of(session.game.stories[position]).words}
      />
    }
  </div>
}

view PaperPanel(one: Standing) {
  has_turn =
    session.has_friends and session.game.is_time_for_turns() and session.player == one.paper

  <section class="paper {one.paper.name}" class.has-turn={has_turn} aria-label={one.paper.title}>
    <header>
      <h2>
        {one.paper.title} " "
        <small>
          {editors.byline(one.paper, session.game.friends)} if has_turn {
            " " <b class="turn">"Their turn"</b>
          }
        </small>
      </h2>
      <strong class="score">"{one.score()}"</strong>
    </header>
    <ul>
      <li data-tip="A coin is worth a point.">
        <Icon name={icons.coins}/> {one.purse.with_noun("coin", "coins")}
      </li>
      <li data-tip="A loyal household is worth {points_per_household} points.">
        <Icon name={icons.house}/> "{one.loyal} loyal"
      </li>
      <li data-tip="A burned household never trusts this paper again.">
        <Icon name={icons.flame}/> "{one.burned} burned"
      </li>
    </ul>
    <div class="printed">
      for day in 0..sunday {
        found = session.game.stories.find_where(
          one_story => one_story.paper == one.paper and one_story.day == day
        )
        if found is some(position) {
          <PrintedCard position={position} printed={session.game.stories[position]}/>
        } else {
          <span class="slot" aria-hidden="true">{day_names[day].first_bytes(3)}</span>
        }
      }
    </div>
  </section>
}

// A card shows its claim, and beneath that its real stars, unless they're a secret.
view PrintedCard(position: Size, printed: Story) {
  live face = face_of(printed)

  <CardButton
    position={position}
    class="plain"
    class.cleared={printed.is_cleared()}
    class.exposed={printed.is_exposed()}
    aria-label={@face.words}
  >
    <span class="claim">
      "{printed.claimed}"
      <small>
        if printed.is_cleared() { "✓" } else if printed.is_exposed() { "✗" } else { "★" }
      </small>
    </span>
    if @face.known is some(known) {
      <small class="was">"was {known.truth}"</small>
      if known.is_standing_lie { <span class="red-corner"></span> }
    }
  </CardButton>
}

// What's known of a card's truth, and the words that are both read aloud for it and in its tip.
data Face { known: Reminder?, words: Text }

fn face_of(printed: Story) -> Face {
  known = reminder(session.game, printed, draft.is_covered)
  Face { known, words: summary(printed) + (known.map(really) else "") }
}

fn summary(printed: Story) -> Text {
  verdict = if printed.is_cleared() {
    "cleared"
  } else if printed.is_exposed() {
    "exposed"
  } else {
    "not checked"
  }

  readers = printed.takings.with_noun("reader", "readers")
  "{day_names[printed.day]}: “{headline(printed.subject(), printed.claimed)}”, {readers}, {verdict}"
}

fn really(known: Reminder) -> Text {
  ". Really {known.truth.with_noun("star", "stars")}: “{known.headline}”"
}
