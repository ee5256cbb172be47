// A plain model of a week's coins, trust and loyalty. It's told only what was printed and
// checked, and works out the rest without the rules' code.
import random
import ./fixtures { lineups }
import ./game { Edition, Game }
import ./moves { Move, play, settle }
import ./paper { Paper }
import ./standing { Opinion, burners, opinions, standings, wary_of, winners }
import ./story { Story }
import ./survey { invent_town }
import ./town { House, Town, houses }

// A plain model of one story, which keeps running totals where the game works them out.
data Rumor {
  paper: Paper,
  rings: List<List<House>>,
  claimed: Int,
  checker: Paper? = none,
  corrected_rings: Int = 0,
}

data Model {
  rumors: List<Rumor> = [],
  coins: List<Int> = [10, 10, 10],
  lost: Set<(Paper, House)> = Set(),
  deliveries: Map<(Paper, House), Int> = Map(),
  first_bought: Map<(Paper, House), Int> = Map(),
  clock: Int = 0,
}

fn Model.sell(edit self, paper: Paper, house: House) {
  @coins[Int(paper)] += 1
  @deliveries.get_or_insert((paper, house), 0) += 1
  if not @first_bought.has((paper, house)) { @first_bought[(paper, house)] = @clock }
}

fn Model.print(edit self, story: Story) {
  @rumors.push(Rumor { paper: story.paper, rings: [[story.doorstep]], claimed: story.claimed })
  @sell(story.paper, story.doorstep)
}

fn Model.gossip(edit self, town: Town) {
  @clock += 1
  for position in 0..@rumors.size {
    rumor = copy @rumors[position]
    if rumor.rings.size > rumor.claimed { continue }
    tellers = rumor.rings[rumor.rings.size - 1]
    ring = houses().filter(house => {
      hears = town.households[house].neighbors.any(neighbor => tellers.has(neighbor))
      has_paid = rumor.rings.any(earlier => earlier.has(house))
      hears and not has_paid and not @lost.has((rumor.paper, house))
    })

    for house in ring { @sell(rumor.paper, house) }
    @rumors[position].rings.push(ring)
  }
}

fn Model.may_check(self, checker: Paper, position: Int) -> Bool {
  rumor = @rumors.get(position) else return false
  rumor.paper != checker and rumor.checker is none and @coins[Int(checker)] >= 10
}

fn Model.check(edit self, position: Int, story: Story) {
  @rumors[position].checker = story.checker
  @coins[Int(story.checker else panic("nobody checked it"))] -= 10
  if story.claimed > story.truth() {
    @correct_next_ring(position)
  } else {
    @coins[Int(story.paper)] += 10
  }
}

fn Model.correct_next_ring(edit self, position: Int) {
  rumor = copy @rumors[position]
  ring = rumor.rings.get(rumor.corrected_rings) else return
  checker = rumor.checker else panic("nobody checked it")
  @rumors[position].corrected_rings += 1
  for house in ring {
    @lost.add((rumor.paper, house))
    @deliveries.get_or_insert((checker, house), 0) += 1
  }
}

fn Model.pass_night(edit self) {
  @clock += 1
  for position in 0..@rumors.size {
    if @rumors[position].corrected_rings == 0 { continue }
    for _ in 0..2 { @correct_next_ring(position) }
  }
}

fn Model.opinion(self, house: House) -> Opinion {
  var ranking = List<(Int, Int, Int)>()
  for paper in Paper.all {
    had = @deliveries.get((paper, house)) else continue
    if @lost.has((paper, house)) { continue }
    ranking.push((-had, @first_bought.get((paper, house)) else 999, Int(paper)))
  }

  favorite: Paper? = match ranking.sorted() {
    [] => none
    [first, second, ..] if first.0 == second.0 and first.1 == second.1 => none
    [first, ..] => Paper.all[first.2]
  }

  Opinion { favorite, distrusted: Paper.all.filter(paper => @lost.has((paper, house))) }
}

fn papers_with_most(counts: [Int]) -> List<Paper> {
  Paper.all.filter(paper => counts[Int(paper)] == counts.max())
}

fn expect_same_books(game: Game, model: Model) {
  all = standings(game.stories)
  expect all.map(one => one.purse) == model.coins
  expect model.coins.all(coins => coins >= 0)
  for paper in Paper.all {
    lost = houses().filter(house => model.lost.has((paper, house)))
    expect wary_of(game.stories, paper) == Set.of(lost)
  }

  views = houses().map(house => model.opinion(house))
  expect opinions(game.stories) == views
  loyal = Paper.all.map(paper => Int(views.count(one => one.favorite == paper)))
  burned = Paper.all.map(paper => Int(views.count(one => one.distrusted.has(paper))))
  scores = Paper.all.map(paper => model.coins[Int(paper)] + 3 * loyal[Int(paper)])
  expect all.map(one => Int(one.loyal)) == loyal and all.map(one => Int(one.burned)) == burned
  expect all.map(one => one.score()) == scores
  expect winners(all) == papers_with_most(scores)
  expect burners(all) == if model.lost.is_empty() { [] } else { papers_with_most(burned) }
}

// `movers` printed or checked on this person's turn. Any others are computers, who go once each,
// and after the last person in the queue.
fn expect_in_turn(movers: [Paper?], person: Paper, queue: [Paper]) {
  others = movers.filter(mover => mover != person)
  expect Set.of(movers).size == movers.size and movers[movers.size - others.size..] == others
  expect others.is_empty() or queue.last() == person
  expect queue.all(waiting => not others.has(waiting))
}

test "a week of random play keeps the same books and turns as a plain model" {
  set_time_limit(120s)
  (seed, friends) = (each(0..60), lineups[each(0..4)])
  var game = Game(invent_town(seed), seed, friends: friends), rng = random.new(seed)
  var model = Model {}, queue: List<Paper> = [:bugle]
  if friends.comet { queue.push(:comet) }
  if friends.lantern { queue.push(:lantern) }
  for day in 0..7 {
    for person in queue {
      if day == 6 { break }
      expect game.phase == :printing and game.player() == person
      expect_same_books(game, model)
      wary = wary_of(game.stories, person)
      move: Move = match rng.choice(houses().filter(house => not wary.has(house))) {
        some(doorstep) => {
          subject = game.hand(person)[rng.below(3)].subject
          :print(Edition { subject, claimed: rng.between(1, 5), doorstep })
        }
        none => :print_nothing
      }

      expect play(edit game, move)
      printed = game.stories[model.rumors.size..]
      expect_in_turn(printed.map(story => some(story.paper)), person, queue)
      for story in printed { model.print(story) }
    }

    settle(edit game)
    for _ in 0..3 { model.gossip(game.town) }
    expect_same_books(game, model)

    for person in queue {
      expect game.phase == :checking and game.player() == person
      suspect = rng.below(18)
      earlier = game.checked_today.size
      expect play(edit game, :check(suspect)) == model.may_check(person, suspect)
      if not model.may_check(person, suspect) { expect play(edit game, :check_nothing) }
      checked = game.checked_today[earlier..]
      expect_in_turn(checked.map(position => game.stories[position].checker), person, queue)
      for position in checked { model.check(position, game.stories[position]) }
      expect_same_books(game, model)
    }

    settle(edit game)
    model.pass_night()
    expect_same_books(game, model)
    expect play(edit game, :sleep)
    first = queue.remove(0)
    queue.push(first)
  }

  expect game.phase == :over
  expect_same_books(game, model)
}
