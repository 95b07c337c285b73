import ./samples { drawn, greedy, idle, perfect, played, reckless }

fn report(plans: [List<Size>]) -> Report { report_on(played(7, plans), Outlook(7)) }

test "each day is charged for what it put out of reach, and the stars follow the usual marks" {
  (plans, costs, score, percent, stars) = each(
    (idle, [140, 365, 321, 774, 574], 12_408, 0, 0),
    (perfect, [0, 0, 0, 0, 0], 14_582, 100, 3),
    (greedy, [232, 90, 68, 11, 0], 14_181, 81, 1),
    (reckless, [7_882, 3_951, 1_530, 864, 355], 0, 0, 0),
  )
  found = report(plans)
  verdict = found.verdict else panic("it's over")
  expect found.days.map(day => day.cost) == costs
  expect verdict.food == score and verdict.best == 14_582 and verdict.unbridged == 12_408
  expect verdict.percent() == percent and verdict.stars() == stars
}

test "a day has its cost at its own dusk, before there's a verdict" {
  found = report([[2, 2, 0, 0]])
  expect found.days.size == 1 and found.verdict is none
  expect found.days[0].cost == 301 and found.days[0].costless == [4, 7, 0, 0]
}

test "the costs add up to the shortfall, and the bridges that are shown would have cost nothing" (
  number: Number,
  sizes: [u8; 25],
) {
  set_time_limit(120s)
  (migration, outlook) = (drawn(number, sizes, 5), Outlook(number))
  found = report_on(migration, outlook)
  verdict = found.verdict else panic("it's over")
  expect found.days.sum(day => day.cost) == verdict.best - migration.score()
  for i, day in found.days {
    var instead = migration.first_days(i)
    instead.add_day(day.costless)
    expect day.cost >= 0 and report_on(instead, outlook).days[i].cost == 0
  }
}
