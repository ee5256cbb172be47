import widgets/dialog
import ./parts { Stars }
import ./rules/cards { deck_truths }
import ./rules/standing { check_fee, points_per_household }
import ./rules/story { correction_lanes_a_night, story_lanes_a_day }
import ./session

pub view Help(on.close) {
  <dialog.Dialog class="wide" aria-label="How to play" on.close={on.close()}>
    <header>
      <h2>"How to play"</h2>
      <button class="outlined" on.click={on.close()}>"Close"</button>
    </header>
    <p class="lead">
      if session.has_friends {
        "Each of you edits a paper, and has one week to win the town. "
      } else {
        "You edit the Bugle, and have one week to win the town from two rival papers. "
      }
      "A coin is worth a point, and a loyal household is worth {points_per_household}."
    </p>
    <div class="rules">
      <Rule title="Each morning, print">
        "A card’s stars say how exciting its story really is. Print one face down, and claim any "
        "number of stars. The story runs a lane for each star, at {story_lanes_a_day} lanes a day, "
        "and every new reader pays a coin. Nothing is printed on Sunday."
      </Rule>
      <Rule title="Each evening, check">
        "Any editor may pay {check_fee} coins to turn over one rival card, old or new. If the claim "
        "was no bigger than the card, its paper keeps every reader, and the fee."
      </Rule>
      <Rule title="Each night, the correction">
        "If the claim was too big, a correction walks after it at {correction_lanes_a_night} lanes "
        "a night. Every reader that it reaches by Sunday night is burned, and will never buy that "
        "paper again. Its stories then have to go round."
      </Rule>
      <Rule title="Winning households">
        "A household is loyal to the trusted paper that has brought it the most stories and "
        "corrections, so a good check wins readers. A tie goes to the paper that it bought first."
      </Rule>
      <Rule title="How the computers think">
        "They can’t see your cards. Their doubt starts higher for a bigger claim, and for each time "
        "you’ve been exposed, and lower for each time you’ve been cleared. It jumps if you have more "
        "claims that big standing than your deck could back. They weigh it against the readers that "
        "a correction could still reach. Their tempers change from town to town."
      </Rule>
      <Rule title="Count the cards">
        "Every editor’s deck has these same stars. If a paper claims five twice, it has lied."
        <span class="deck">
          for i, truth in deck_truths key i { <Stars level={truth}/> }
        </span>
        "On the scoreboard, “was 2” gives the real stars of checked cards, of your own (with "
        "friends, only while your hand is showing), and of every card at the final edition. Among "
        "those, a red corner marks an exaggeration that nobody has checked."
      </Rule>
      <Rule title="Playing with friends">
        "Under Players, make the Comet or the Lantern a person, and pass one screen around. People "
        "go one at a time, and each day yesterday’s first goes last. Computers go after them. The "
        "scoreboard shows who’s a person, and whose turn it is."
      </Rule>
      <Rule title="Private mornings, public evenings">
        "In the morning, a cover hides your hand until you press “Show my cards”, and it’s back as "
        "soon as you print. In the evening there’s no cover, and everyone sees each verdict at once. "
        "If you can’t print or check, you pass."
      </Rule>
      <Rule title="Doubt, saving and sharing">
        "Doubt is only a rule of thumb, and a draft shows it only if a computer is playing. People "
        "have no set temper, so look them in the eye. Every turn is saved, and Share gives a link "
        "to the same town with the same players."
      </Rule>
    </div>
  </dialog.Dialog>
}

view Rule(title: Str, children: view()) {
  <div><h3>{title}</h3><p>children()</p></div>
}
