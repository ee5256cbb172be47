// The panel beside the map, which has whatever there is to do at this time of day.
import ../draft
import ../session
import ./checking { Checking }
import ./composer { Composer }
import ./cover { Cover }
import ./finale { Finale }
import ./newsstand { Newsstand }
import ./verdicts { Verdicts }

pub view Desk() {
  <section class="desk" aria-label={if session.has_friends { "The desk" } else { "Your desk" }}>
    match session.game.phase {
      :printing => if draft.is_covered { <Cover/> } else { <Composer/> }
      :spreading(_) => <Newsstand/>
      // Each turn has a desk of its own, which starts with the focus on its heading.
      :checking => <Checking key={session.player}/>
      :correcting(_) | :resting => <Verdicts/>
      :over => <Finale/>
    }
  </section>
}
