// The line under the map, which is its key until a house is pointed at.
import icons { Icon }
import ../rules/paper { Paper, titles }
import ../rules/standing { deliveries }
import ../rules/town { House }
import ../session

pub view Caption(house: House?) {
  <p class="caption" aria-live="polite">
    if house is some(pointed_at) {
      <Household house={pointed_at}/>
    } else {
      <span>
        <Icon name={icons.house}/> " A roof shows the paper that a household is loyal to. "
      </span>
      <span><Icon name={icons.flame}/> " A fire shows a paper that it has stopped trusting."</span>
    }
  </p>
}

view Household(house: House) {
  opinion = session.opinions[house]
  tallies = Paper.all.map(one => "{deliveries(session.game.stories, house, one)} from {one.title}")

  <span>
    <b>"{session.town.households[house].name}: "</b>
    if opinion.favorite is some(best) { "loyal to {best.title}. " } else { "undecided. " }
    if not opinion.distrusted.is_empty() {
      <span class="false">"Won’t take {titles(opinion.distrusted)}. "</span>
    }
    "Has had {tallies.join(", ")}."
  </span>
}
