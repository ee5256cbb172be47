import icons { Icon }
import widgets/dialog
import widgets/toasts
import widgets/tooltips
import ./address
import ./desk/desk { Desk }
import ./help { Help }
import ./map/town_map { TownMap }
import ./pace
import ./players { Players }
import ./rules/game { day_names }
import ./saving
import ./scoreboard { Scoreboard }
import ./session
import ./sound

// Every control saves the game through the one function that asks before it replaces another week.
claim never uses Storage.set except [saving.save, sound.toggle]

view Page() {
  <pace.PacedPage class="page light">
    <Masthead/>
    <main>
      <TownMap/>
      <Desk/>
      <Scoreboard/>
    </main>
    <tooltips.Tooltips/>
    <toasts.ToastList/>
    <dialog.ConfirmDialog/>
  </pace.PacedPage>
}

view Masthead() {
  var is_help_open = false
  var is_choosing_players = false

  <header>
    <h1>"The Correction " <em>"Comes Later"</em></h1>
    <div class="tools">
      <button class="ghost small" on.click={@is_help_open = true}>
        <Icon name={icons.book_open}/>"How to play"
      </button>
      <button class="ghost small" on.click={await share_town()}>
        <Icon name={icons.link}/>"Share"
      </button>
      <button class="ghost small" on.click={@is_choosing_players = true}>
        <Icon name={icons.users}/>"Players"
      </button>
      <button class="ghost small" on.click={pace.start_new_town_at_once(session.game.friends)}>
        <Icon name={icons.map}/>"New town"
      </button>
      <button
        class="ghost small icon"
        aria-label={if sound.is_on { "Mute" } else { "Unmute" }}
        on.click={sound.toggle()}
      >
        <Icon name={if sound.is_on { icons.volume_2 } else { icons.volume_x }}/>
      </button>
    </div>
    <div class="dateline">
      <strong>{session.town.name}</strong>
      <ol aria-label="The week">
        for day, name in day_names key day {
          <li aria-current={if day == session.game.day { "date" } else { "false" }}>
            {name}
          </li>
        }
      </ol>
    </div>
  </header>
  if @is_help_open { <Help on.close={@is_help_open = false}/> }
  if @is_choosing_players {
    <Players
      on.confirm={
        @is_choosing_players = false
        pace.start_new_town_at_once(value)
      }
      on.close={@is_choosing_players = false}
    />
  }
}

fn share_town() {
  link = address.link_to(session.game.seed, session.game.friends)
  if await Clipboard.write(link) {
    toasts.show("Link copied. It opens this town, with the same cards.")
  } else {
    toasts.show("This town is at {link}", duration: 0s)
  }
}
