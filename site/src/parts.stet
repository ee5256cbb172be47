// Small views that several parts of the page share.
import ./draft
import ./pace
import ./rules/cards { Level }
import ./rules/moves { Move }
import ./session

// If the truth is given, the stars that go beyond it are hollow.
pub view Stars(level: Level, truth: Level? = none) {
  real = min(level, truth else level)
  invented = if real < level { ", {level - real} invented" } else { "" }

  <span class="stars" role="img" aria-label="{level.with_noun("star", "stars")}{invented}">
    {"★".repeat(real)} <span class="invented">{"☆".repeat(level - real)}</span>
  </span>
}

// This takes the focus, so that the keyboard and a screen reader follow the day as it goes on.
pub view DeskHeading(children: view()) {
  <h2 tabindex="-1" autofocus>children()</h2>
}

pub type Step = make(Move) | lift_cover | replay | new_town

fn take_step(step: Step) {
  match step {
    :make(move) => session.make(move)
    :lift_cover => draft.lift_cover()
    :replay => session.start(session.game.seed, session.game.friends)
    :new_town => session.start_new_town(session.game.friends)
  }
}

// While it's unready it can still take the focus, so that a quick Tab doesn't go past it.
pub view StepButton(step: Step, children: view(), ...button) {
  <button
    aria-disabled={not pace.is_ready}
    on.keydown={pace.stop_early_space(event)}
    on.click={if pace.counts(event) { take_step(step) }}
    ...
  >
    children()
  </button>
}

pub view MoveButton(move: Move, children: view()) {
  <StepButton class="move primary" step={:make(move)}>children()</StepButton>
}
