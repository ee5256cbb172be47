// The printed story that the player is pointing at, whose trail the map then shows.
import ./draft
import ./rules/story { Story }
import ./session

var pointed_at: Size? = none

pub live lit_story = find_lit_story()

fn find_lit_story() -> Story? {
  position = @pointed_at else return draft.front_page
  session.game.stories.get(position)
}

pub fn point_at(position: Size) { @pointed_at = position }

pub fn clear() { @pointed_at = none }
