// Every story of the week, beside what really happened.
import fields
import extra/data_table { column }
import widgets/dialog
import ../parts { Stars }
import ../rules/cards { Level }
import ../rules/game { day_names }
import ../rules/headlines { headline }
import ../rules/paper { Paper }
import ../rules/story { Story }
import ../session

data Entry {
  day: Int,
  paper: Paper,
  printed: Text,
  happened: Text,
  claimed: Level,
  truth: Level,
  readers: Int,
  is_honest: Bool,
  fate: Text,
}

Entry is fields.Fields

pub view Archive(on.close) {
  live columns = [
    column("printed", "Headline"), column("day", "Day"), column("paper", "Paper"),
    column("claimed", "Claim"), column("readers", "Readers"), column("fate", "Fate"),
  ]
  live entries = session.game.stories.map(entry_for)
  live listing = data_table.table(@entries, entry => entry.printed, @columns)

  <dialog.Dialog class="wide" aria-label="What really happened" on.close={on.close()}>
    <header>
      <h2>"What really happened"</h2>
      <button class="outlined" on.click={on.close()}>"Close"</button>
    </header>
    <data_table.Table table={@listing} label="The week’s stories" cell={Cell}/>
  </dialog.Dialog>
}

view Cell(entry: Entry, field: Text) {
  match field {
    "printed" => <div>
      <b>{entry.printed}</b>
      if entry.happened != entry.printed { <small>" Really: {entry.happened}"</small> }
    </div>
    "day" => "{day_names[entry.day]}"
    "paper" => <span class="title {entry.paper.name}">{entry.paper.title}</span>
    "claimed" => <Stars level={entry.claimed} truth={entry.truth}/>
    "readers" => "{entry.readers}"
    else => <span class={if entry.is_honest { "true" } else { "false" }}>
      {entry.fate}
    </span>
  }
}

fn entry_for(one: Story) -> Entry {
  Entry {
    day: one.day,
    paper: one.paper,
    printed: headline(one.subject(), one.claimed),
    happened: headline(one.subject(), one.truth()),
    claimed: one.claimed,
    truth: one.truth(),
    readers: one.takings,
    is_honest: one.is_honest(),
    fate: fate(one),
  }
}

fn fate(one: Story) -> Str {
  if one.is_standing_lie() { return "Got away" }
  if one.is_exposed() { return "Exposed" }
  if one.is_cleared() { "Cleared" } else { "Honest" }
}
