import random
import ./cards { Level }
import ./fixtures { grid_town }
import ./standing { standings, wary_of }
import ./story { Story }
import ./survey { invent_town }
import ./town { House, Town, houses }

fn print_card(edit game: Game, position: Int, claimed: Level, doorstep: House) {
  subject = game.hand(player)[position].subject
  expect play(edit game, :print(Edition { subject, claimed, doorstep }))
  settle(edit game)
}

test "a move at the wrong time of day is refused" {
  var game = Game(grid_town(), 1)
  expect not play(edit game, :sleep) and not play(edit game, :check_nothing)
  print_card(edit game, 0, 2, 0)
  expect game.stories.map(story => story.paper) == [:bugle, :comet, :lantern]
  expect not play(edit game, :print_nothing) and not play(edit game, :sleep)
  expect play(edit game, :check_nothing) and not play(edit game, :check(1))
}

test "rivals make the same checks whichever card is face down" {
  var times_checked = 0
  for seed in 0..30 {
    checkers = [0, 1, 2].map(position => {
      var game = Game(grid_town(), seed)
      print_card(edit game, position, 4, 27)
      _ = play(edit game, :check_nothing)
      game.stories.map(story => story.checker)
    })

    expect checkers[0] == checkers[1] and checkers[1] == checkers[2]
    if checkers[0][0] is not none { times_checked += 1 }
  }

  expect 0 < times_checked < 30
}

// A plain model of one story, which keeps running totals where the game works them out.
data Rumor { paper: Paper, rings: List<List<House>>, claimed: Int, corrected_rings: Int = 0 }

data Model {
  rumors: List<Rumor> = [],
  coins: List<Int> = [10, 10, 10],
  lost: Set<(Paper, House)> = Set(),
}

fn Model.print(edit self, story: Story) {
  @rumors.push(Rumor { paper: story.paper, rings: [[story.doorstep]], claimed: story.claimed })
  @coins[Int(story.paper)] += 1
}

fn Model.gossip(edit self, town: Town) {
  for edit rumor in @rumors {
    if rumor.rings.size > rumor.claimed { continue }
    tellers = rumor.rings[rumor.rings.size - 1]
    ring = houses().filter(house => {
      hears = town.households[house].neighbors.any(neighbor => tellers.has(neighbor))
      has_paid = rumor.rings.any(earlier => earlier.has(house))
      hears and not has_paid and not @lost.has((rumor.paper, house))
    })

    @coins[Int(rumor.paper)] += ring.size
    rumor.rings.push(ring)
  }
}

fn Model.check(edit self, position: Int, story: Story) {
  @coins[Int(story.checker else panic("nobody checked it"))] -= 10
  if story.claimed > story.truth() {
    @rumors[position].corrected_rings = 1
  } else {
    @coins[Int(story.paper)] += 10
  }
}

fn Model.pass_night(edit self) {
  for edit rumor in @rumors {
    if rumor.corrected_rings == 0 { continue }
    rumor.corrected_rings = min(rumor.corrected_rings + 2, rumor.rings.size)
    for ring in rumor.rings[..rumor.corrected_rings] {
      for house in ring { @lost.add((rumor.paper, house)) }
    }
  }
}

test "a week of random play keeps the same books as a plain model" {
  seed = each(0..25)
  var game = Game(invent_town(seed), seed), model = Model {}, rng = random.new(seed)
  for _ in 0..7 {
    if game.phase == :printing {
      wary = wary_of(game.stories, player)
      match rng.choice(houses().filter(house => not wary.has(house))) {
        some(doorstep) => print_card(edit game, rng.below(3), rng.between(1, 5), doorstep)
        none => _ = play(edit game, :print_nothing)
      }
    }

    settle(edit game)
    for story in game.stories[model.rumors.size..] { model.print(story) }
    for _ in 0..3 { model.gossip(game.town) }
    if not play(edit game, :check(rng.below(18))) { expect play(edit game, :check_nothing) }
    for position in game.checked_today { model.check(position, game.stories[position]) }
    settle(edit game)
    model.pass_night()

    expect standings(game.stories).map(one => one.purse) == model.coins
    expect model.coins.all(coins => coins >= 0)
    for paper in Paper.all {
      lost = houses().filter(house => model.lost.has((paper, house)))
      expect wary_of(game.stories, paper) == Set.of(lost)
    }

    expect play(edit game, :sleep)
  }

  expect game.phase == :over
}
