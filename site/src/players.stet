// The dialog that chooses who edits each paper. Nothing changes until it's confirmed.
import widgets/dialog
import ./rules/friends { Friends }
import ./rules/paper { Paper }
import ./session

pub view Players(on.confirm: Friends, on.close) {
  var chosen = session.game.friends

  <dialog.Dialog aria-label="Players" on.close={on.close()}>
    <header><h2>"Players"</h2></header>
    <form on.submit={on.confirm(@chosen)}>
      <p>"Friends take turns at this screen. The Bugle is always a person."</p>
      <Seat paper={:comet} is_person={edit @chosen.comet}/>
      <Seat paper={:lantern} is_person={edit @chosen.lantern}/>
      <footer>
        <button type="button" class="outlined" on.click={on.close()}>"Cancel"</button>
        <button class="primary">"Start a new town"</button>
      </footer>
    </form>
  </dialog.Dialog>
}

view Seat(paper: Paper, edit is_person: Bool) {
  <fieldset class="{paper.name}">
    <legend>{paper.title}</legend>
    <label>
      <input type="radio" name={paper.name} checked={@is_person} on.change={@is_person = true}/>
      "A person"
    </label>
    <label>
      <input
        type="radio"
        name={paper.name}
        checked={not @is_person}
        on.change={@is_person = false}
      />
      "The computer"
    </label>
  </fieldset>
}
