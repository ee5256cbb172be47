// The panel beside the map, which has whatever there is to do at this time of day.
import ../session
import ./composer { Composer }

pub view Desk() {
  <section class="desk" aria-label="Your desk">
    if session.game.phase == :printing { <Composer/> }
  </section>
}
