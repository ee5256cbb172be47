// The morning's desk, where the player picks a card, a claim and a doorstep. Choosing never waits,
// so the cards and claims turn off Stet's own guard against a double press.
import ../draft
import ../pace { MoveButton }
import ../parts { DeskHeading, Stars }
import ../rules/cards { levels }
import ../rules/game { Edition }
import ../rules/headlines { headline }
import ../rules/standing { check_fee }
import ../rules/story { Story }
import ../rules/suspicion { dossier }
import ../session
import ./emblems { Emblem }

pub view Composer() {
  <DeskHeading>"Make today’s front page"</DeskHeading>
  if session.game.day == 0 {
    <p class="advice">
      "You edit {session.player.mid_sentence}. Bigger claims sell more papers, but a rival may "
      "check them. The top score on Sunday wins."
    </p>
  }
  if draft.front_page is some(page) {
    edition = Edition { subject: page.subject(), claimed: page.claimed, doorstep: page.doorstep }
    <Hand page={page}/>
    <Claim page={page}/>
    <Doorstep page={page}/>
    <Outlook page={page}/>
    <footer><MoveButton move={:print(edition)}>"Print it face down"</MoveButton></footer>
  } else {
    <p>
      "Not one household in {session.town.name} will take {session.player.mid_sentence} now. "
      "You can still check your rivals."
    </p>
    <footer><MoveButton move={:print_nothing}>"Leave the presses cold"</MoveButton></footer>
  }
}

view Hand(page: Story) {
  <div role="group" aria-label="Your hand">
    <h3>"1. Pick what really happened"</h3>
    <div class="hand {page.paper.name}">
      for card in draft.hand {
        <button
          class="plain"
          aria-pressed={card.subject == page.subject()}
          data-allow-double-press=""
          on.click={draft.choose_card(card)}
        >
          <Stars level={card.truth}/>
          <Emblem subject={card.subject}/>
          <span class="truth">{headline(card.subject, card.truth)}</span>
        </button>
      }
    </div>
  </div>
}

view Claim(page: Story) {
  <div role="group" aria-label="Your claim">
    <h3>"2. Claim any excitement you like"</h3>
    <div class="claims">
      for level in levels {
        <button
          class="plain"
          class.lie={level > page.truth()}
          aria-label="Claim {level.with_noun("star", "stars")}"
          aria-pressed={level == page.claimed}
          data-allow-double-press=""
          on.click={draft.choose_claim(level)}
        >
          <Stars level={level} truth={page.truth()}/>
        </button>
      }
    </div>
    <div class="front-page {page.paper.name}">
      <span class="nameplate">{page.paper.title}</span>
      <strong class="loudness-{page.claimed}">{headline(page.subject(), page.claimed)}</strong>
    </div>
  </div>
}

view Doorstep(page: Story) {
  <div class="doorstep">
    <h3>"3. Pick a doorstep on the map"</h3>
    <select aria-label="Doorstep" value={page.doorstep} on.change={draft.choose_doorstep(value)}>
      for house in draft.doorsteps {
        <option value={house}>{session.town.households[house].name}</option>
      }
    </select>
  </div>
}

view Outlook(page: Story) {
  live seen = dossier(session.game, page)

  <dl class="figures">
    <div><dt>"Readers"</dt><dd>"{session.game.forecast(page).size}"</dd></div>
    if session.game.friends.has_computer() {
      <div>
        <dt>
          if session.has_friends { "Doubt (rule of thumb)" } else { "Rivals’ doubt" }
        </dt>
        <dd>"{@seen.doubt()}%"</dd>
      </div>
    }
    <div><dt>"At risk"</dt><dd>"{if page.is_honest() { 0 } else { @seen.reach }}"</dd></div>
  </dl>
  <p class="advice">
    if page.is_honest() {
      <b class="true">"Honest. "</b> "A rival who checks it has to pay you {check_fee} coins."
    } else {
      <b class="false">"Exaggerated. "</b> "If it’s checked, you lose the readers at risk for good."
    }
    if @seen.is_one_too_many {
      " Rivals can count that your deck hasn’t this many big stories."
    }
  </p>
}
