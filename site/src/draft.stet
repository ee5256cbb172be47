// The story that the player is getting ready to print. Until they choose otherwise, it's their
// first card, told truthfully, from the doorstep where it would sell best.
import ./rules/cards { Card, Level }
import ./rules/game { Game }
import ./rules/story { Story }
import ./rules/town { House, houses }
import ./session

var is_cover_lifted = false
var chosen_card: Card? = none
var chosen_claim: Level? = none
var chosen_doorstep: House? = none

// With friends, the hand and the draft are shown only once their owner has asked to see them.
pub live is_covered = session.has_friends and not @is_cover_lifted
pub live hand: List<Card> = if @is_covered { [] } else { session.game.hand(session.player) }

live wary = session.game.wariness(session.player)
pub live doorsteps = houses().filter(house => not @wary.today.has(house))

// It's none unless it's time to print, the cover is off, and someone would still take the paper.
pub live front_page = compose(session.game)

fn compose(game: Game) -> Story? {
  if game.phase != :printing or @is_covered { return none }
  card = @chosen_card else try @hand.first()
  claimed = @chosen_claim else card.truth
  widest = try @doorsteps.max_by(house => {
    Story(game.player(), game.day, card, claimed, house).forecast(game.town, @wary).size
  })

  Story(game.player(), game.day, card, claimed, @chosen_doorstep else widest)
}

pub fn lift_cover() { @is_cover_lifted = true }

// A new card starts out honest, so that nobody lies by accident.
pub fn choose_card(card: Card) {
  if @front_page?.subject() == card.subject { return }
  @chosen_card = card
  @chosen_claim = none
}

pub fn choose_claim(level: Level) { @chosen_claim = level }

pub fn can_start_at(house: House) -> Bool { @front_page is not none and @doorsteps.has(house) }

pub fn choose_doorstep(house: House) {
  if can_start_at(house) { @chosen_doorstep = house }
}

pub fn clear() {
  @is_cover_lifted = false
  @chosen_card = none
  @chosen_claim = none
  @chosen_doorstep = none
}
