import ./helpers { flat_plan, opening_day, season_after, shopping_list }

// Every local comes on the fourth day, so it would go otherwise with the memories that it leaves.
test "a saved evening gives back its film, but only to the season that it led to" {
  set_time_limit(120s)
  morning = season_after(3, Plan {}, shopping_list)
  var shot = Film(morning.begin(:neighbors), Plan {})
  for (tick, orders) in [(240, Plan {}), (600, flat_plan(0)), (5000, flat_plan(6))] {
    shot.roll_to(tick, orders)
  }

  var banked = copy morning
  expect banked.bank(:neighbors, shot.day)
  saved = json.decode<Evening>(json.encode(Evening { morning, plans: shot.plans }))
  again = saved.film_for(banked) else panic("the evening was refused")
  expect again.day == shot.day and again.frames == shot.frames

  expect saved.film_for(morning) is none and saved.film_for(Season(4)) is none
  expect Evening { morning, plans: shot.plans[..600] }.film_for(banked) is none
  expect Evening { morning, plans: shot.plans.map(_ => Plan {}) }.film_for(banked) is none
  banked.buy(:helper(:usher))
  expect saved.film_for(banked) is none
}

test "a saved evening has those who were sent away, and is refused without them or with strangers" {
  var shot = Film(opening_day(), Plan {}), banked = Season(3)
  while shot.day.line().size < 2 { shot.roll_to(shot.last_tick() + 1, Plan {}) }
  tick = shot.day.tick
  for id in shot.day.line() { shot.send_away(id) }
  shot.roll_to(5000, Plan {})
  expect banked.bank(:opening, shot.day) and shot.day.count_of(:sent_away) == 2

  kept = Evening { morning: Season(3), plans: shot.plans, sent_away: shot.sent_away }
  expect json.encode(kept).contains(`"dismissals":[[`)
  again = json.decode<Evening>(json.encode(kept)).film_for(banked) else panic("it was refused")
  expect again.day == shot.day and again.frames == shot.frames

  var damaged = Evening { morning: Season(3), plans: shot.plans }
  expect damaged.film_for(banked) is none
  damaged.sent_away[tick] = [-1, 220]
  expect damaged.film_for(banked) is none
}
