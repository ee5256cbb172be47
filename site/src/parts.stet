// Small views that several parts of the page share.
import ./rules/cards { Level }

// If the truth is given, the stars that go beyond it are hollow.
pub view Stars(level: Level, truth: Level? = none) {
  real = min(level, truth else level)
  invented = if real < level { ", {level - real} invented" } else { "" }

  <span class="stars" role="img" aria-label="{level.with_noun("star", "stars")}{invented}">
    {"★".repeat(real)} <span class="invented">{"☆".repeat(level - real)}</span>
  </span>
}

// This takes the focus, so that the keyboard and a screen reader follow the day as it goes on.
pub view DeskHeading(children: view()) {
  <h2 tabindex="-1" autofocus>children()</h2>
}
