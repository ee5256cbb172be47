// The stories that are going round town.
import ../parts { DeskHeading, Stars }
import ../rules/game { day_names, sunday }
import ../rules/headlines { headline }
import ../rules/story { Story, story_lanes_a_day }
import ../session
import ./emblems { Emblem }

pub view Newsstand() {
  <DeskHeading>"Read all about it!"</DeskHeading>
  <p>
    if session.game.day == sunday {
      "The presses rest on Sunday, but the gossip doesn’t."
    } else {
      "A story runs a lane for each star that it claims, at {story_lanes_a_day} lanes a day."
    }
  </p>
  for position, printed in session.game.stories key position {
    if printed.day != session.game.day { continue }
    <Clipping printed={printed}>
      <p>"{printed.takings.with_noun("reader", "readers")} so far"</p>
    </Clipping>
  }
}

// A story as the town sees it: its headline, and a card that's face down until it's checked.
pub view Clipping(printed: Story, children: view(), ...article) {
  <article class="clipping {printed.paper.name}" ...>
    if printed.checker is none {
      <div class="story-card"><Emblem subject={printed.subject()}/></div>
    } else {
      <div class="story-card face-up">
        <Emblem subject={printed.subject()}/><Stars level={printed.truth()}/>
      </div>
    }
    <div class="words">
      <p class="byline">
        "{printed.paper.title}, {day_names[printed.day]} " <Stars level={printed.claimed}/>
      </p>
      <h3>{headline(printed.subject(), printed.claimed)}</h3>
      children()
    </div>
  </article>
}
