// What the desk shows while the screen is passed from one friend to the next.
import ../pace { StepButton }
import ../parts { DeskHeading }
import ../session
import ./newsstand { Clipping }

pub view Cover() {
  <div class="cover {session.player.name}">
    <DeskHeading>"Pass to {session.player.title}"</DeskHeading>
    <p>"Everyone else, look away until the story is printed."</p>
  </div>
  for position, printed in session.game.stories key position {
    if printed.day != session.game.day { continue }
    <Clipping printed={printed}><p>"Printed face down"</p></Clipping>
  }
  <footer>
    <StepButton class="primary" step={:lift_cover}>"Show my cards"</StepButton>
  </footer>
}
