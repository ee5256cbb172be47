import ./fixtures { finished }

test "before anything is printed, the town is shared and nobody has burned it" {
  all = standings([])
  expect all.map(one => one.score()) == [10, 10, 10]
  expect winners(all) == [:bugle, :comet, :lantern] and burners(all) == []
}

test "an exaggeration that nobody checks keeps its readers" {
  stories = [finished(:bugle, 1, 3)]
  all = standings(stories)
  expect all[0] == Standing { paper: :bugle, purse: 20, loyal: 10, burned: 0, exposed: 0 }
  expect all[0].score() == 50 and winners(all) == [:bugle]
  expect Paper.all.map(paper => times_cleared(stories, paper)) == [0, 0, 0]
}

test "an exposed paper keeps its takings, and its readers go over to the checker" {
  stories = [finished(:bugle, 1, 3, checker: :comet)]
  all = standings(stories)
  expect all[0] == Standing { paper: :bugle, purse: 20, loyal: 0, burned: 10, exposed: 1 }
  expect all[1] == Standing { paper: :comet, purse: 0, loyal: 10, burned: 0, exposed: 0 }
  expect winners(all) == [:comet] and burners(all) == [:bugle]
  expect Paper.all.map(paper => times_cleared(stories, paper)) == [0, 0, 0]
}

test "a cleared paper keeps its readers, and is paid the fee" {
  stories = [finished(:bugle, 3, 3, checker: :comet)]
  all = standings(stories)
  expect all[0] == Standing { paper: :bugle, purse: 30, loyal: 10, burned: 0, exposed: 0 }
  expect all[1].score() == 0
  expect Paper.all.map(paper => times_cleared(stories, paper)) == [1, 0, 0]
}

test "a tie goes to the paper that got there first, until another brings more" {
  var stories: List<Story> = [finished(:bugle, 3, 3), finished(:comet, 3, 3, doorstep: 3)]
  expect favorite(stories, 1) == Paper.bugle and favorite(stories, 2) == Paper.comet
  stories.push(finished(:comet, 1, 1, day: 1))
  expect favorite(stories, 1) == Paper.comet
}

test "Tuesday's doorstep is reached before the fourth lane of Monday's story" {
  stories = [finished(:bugle, 5, 5), finished(:comet, 1, 1, doorstep: 4, day: 1)]
  expect favorite(stories, 3) == Paper.bugle and favorite(stories, 4) == Paper.comet
}

test "a dead heat leaves a household undecided" {
  stories = [finished(:bugle, 1, 1), finished(:lantern, 2, 2)]
  expect favorite(stories, 1) is none and favorite(stories, 2) == Paper.lantern
  expect favorite(stories, 63) is none
}

test "no number of true stories makes up for one correction" {
  honest = finished(:bugle, 2, 2)
  stories = [honest, honest, honest, finished(:bugle, 1, 2, checker: :lantern)]
  expect deliveries(stories, 0, :bugle) == 4 and favorite(stories, 0) == Paper.lantern
  expect distrusts(stories, 0, :bugle) and not distrusts(stories, 0, :comet)
}

test "papers that tie share the town, or the blame for burning it" {
  all = standings([
    finished(:bugle, 1, 2, checker: :lantern),
    finished(:comet, 1, 2, doorstep: 63, checker: :lantern),
    finished(:bugle, 3, 3, doorstep: 7),
    finished(:comet, 3, 3, doorstep: 56),
  ])

  expect all.map(one => (one.score(), one.burned)) == [(56, 6), (56, 6), (26, 0)]
  expect winners(all) == [:bugle, :comet] and burners(all) == [:bugle, :comet]
}
