import widgets/tooltips
import ./desk/desk { Desk }
import ./map/town_map { TownMap }
import ./rules/game { day_names }
import ./scoreboard { Scoreboard }
import ./session

view Page() {
  <div class="page light">
    <Masthead/>
    <main>
      <TownMap/>
      <Desk/>
      <Scoreboard/>
    </main>
    <tooltips.Tooltips/>
  </div>
}

view Masthead() {
  <header>
    <h1>"The Correction " <em>"Comes Later"</em></h1>
    <div class="dateline">
      <strong>{session.town.name}</strong>
      <ol aria-label="The week">
        for day, name in day_names key day {
          <li aria-current={if day == session.game.day { "date" } else { "false" }}>
            {name}
          </li>
        }
      </ol>
    </div>
  </header>
}
