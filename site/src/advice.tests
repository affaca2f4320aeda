import json
import test_tabs { css }
import ./driver { open_game, play_a_day, resume, set_prices, set_tricks }
import ./rules/helpers {
  flat_plan, morning_of, opening_day, play_on, played, regular, season_after, stroller,
  tapered_plan, tapered_tricks, totals_of,
}
import ./rules/person { Person }
import ./rules/season { Season }
import ./rules/walking

fn advice_after(people: [Person], tricks: Int) -> Advice {
  advice_for(played(Day(Kit {}, people), flat_plan(tricks)), flat_plan(tricks))
}

test "the advice names the day's trouble" {
  (near, far) = (stroller(28, -1, 280), stroller(28, -1, 800))
  expect advice_after([regular(0), near, near, near], 0) == :tease_more
  expect advice_after([regular(0), regular(20, hunger: 10), near], 6) == :hurry
  expect advice_after(List.filled(10, regular(0, hunger: 10)), 1) == :hire
  expect advice_after([regular(0), far], 2) == :be_seen
  expect advice_after([regular(0), near], 6) == :learn_tricks
}

// The first customer has their cone at tick 117, and the second joins the line a tick after coming.
test "a buyer's impatience counts against the line just if someone was ahead, even at the counter" {
  (arrives, ahead) = each((115, 1), (116, 0))
  (orders, blame) =
    each((flat_plan(6), Advice.hurry), (Plan { counts: [6, 0, 0, 0, 0] }, Advice.hire))
  today = played(Day(Kit {}, [regular(0), regular(arrives, hunger: 10)]), orders)
  expect today.visitors.map(visitor => visitor.outcome) == [:delighted, :kept_waiting]
  expect today.visitors[1].story[0].what == :joined_line(ahead)
  expect advice_for(today, orders) == if ahead == 1 { blame } else { :learn_tricks }
}

test "the advice doesn't suggest buying what's already owned" {
  everything = Kit { tricks: Trick.all.map(trick => trick), paddle: :mast }
  expect advice_for(played(Day(everything, [regular(0)]), flat_plan(2)), flat_plan(2)) == :fine_tune
}

test "the advice doesn't suggest moving a slider that's already at its end" {
  far = stroller(28, -1, 800)
  expect advice_after([regular(0), far, far, far], 6) == :be_seen
  only_when_idle = Plan { counts: [6, 0, 0, 0, 0] }
  today = played(Day(Kit {}, [regular(0), regular(20, hunger: 10)]), only_when_idle)
  expect advice_for(today, only_when_idle) == :hire
}

test "on the opening day and in the heat wave, the advice follows the prices" {
  set_time_limit(120s)
  (first, heat) = (opening_day(), morning_of(:heat).begin(:heat))
  for (start, orders, advice) in [
    (first, tapered_plan([30; 5]), Advice.charge_less),
    (first, Plan { counts: [0; 5], prices: [30; 5] }, Advice.tease_more),
    (heat, tapered_plan(), Advice.charge_more),
    (heat, tapered_plan([20, 24, 28, 30, 30]), Advice.learn_tricks),
  ] {
    expect advice_for(played(start, orders), orders) == advice
  }
}

// The takings and the advice of the first season's first days, with nothing bought.
fn evenings(days: Int, orders: Plan) -> List<(Int, Advice)> {
  var season = Season(3)
  play_on(edit season, days, orders, [])
    .map(today => (totals_of(today).takings, advice_for(today, orders)))
}

test "a long act at ₺15 leaves the stall idle, though some buyers tire of it" {
  set_time_limit(120s)
  expect evenings(5, Plan { counts: [6, 1, 1, 1, 1], prices: [15; 5] })
    == [98, 89, 101, 110, 71].map(takings => (takings, Advice.charge_less))
}

test "the line is blamed on the days when it held people up" {
  set_time_limit(120s)
  given = evenings(9, tapered_plan()).map(evening => evening.1)
  expect given[2] == :hurry and given[6] == :hire and given[8] == :hurry
  expect evenings(1, Plan {}) == [(241, Advice.hurry)]
}

const dear_plan = Plan { counts: [2, 0, 0, 0, 0], prices: [30; 5] }

// The first customer's two tricks are worth 1,040 to each spectator, and the others come later.
fn dear_day(spectators: Int, others: [Person], orders: Plan = dear_plan) -> Day {
  hungry =
    List.filled_by(spectators, i => Person { ..stroller(28, 150 * i - 400, 280), hunger: 10 })
  played(Day(Kit {}, [regular(0)] + hungry + others), orders)
}

test "it takes five who found it too dear to be told to charge less" {
  spectators = each(4, 5)
  today = dear_day(spectators, [])
  expect today.count_of(:too_dear) == spectators
  expect (advice_for(today, dear_plan) == :charge_less) == (spectators == 5)
}

// Each customer keeps the stall busy for 56 ticks, so seventeen leave it idle for 248. The last one
// to come joins the line with 8 or 7 ticks to go.
test "it takes over two idle hours in all to be told to charge less, and after closing isn't idle" {
  (to_go, idle_ticks) = each((8, 240), (7, 241))
  today = dear_day(5, List.filled_by(16, i => regular(200 + 60 * i)) + [regular(1198 - to_go)])
  expect today.idle_ticks == idle_ticks and today.count_of(:too_dear) == 5
  expect (advice_for(today, dear_plan) == :charge_less) == (idle_ticks == 241)
}

// Eleven regulars fill the counter and the line, and then the others reach its end.
fn rush(turned_away: Int) -> List<Person> {
  late = Person { ..regular(422), entrance: walking.place_in_line(10) }
  List.filled_by(11, i => Person {
    ..regular(400 + i),
    entrance: walking.place_in_line(max(i - 1, 0)),
  }) + List.filled(turned_away, late)
}

test "it takes ten who found the line full to be told to charge more, ahead of hiring" {
  (turned_away, advice) = each((9, Advice.hire), (10, Advice.charge_more))
  today = played(Day(Kit {}, rush(turned_away)), flat_plan(0))
  expect today.count_of(:balked) == turned_away and advice_for(today, flat_plan(0)) == advice
}

test "teasing less comes before charging less, and that before charging more, if there's room" {
  expect advice_after(rush(10), 6) == :hurry
  today = dear_day(5, rush(10))
  expect advice_for(today, Plan { ..dear_plan, prices: [10, 10, 10, 10, 11] }) == :charge_less
  expect advice_for(today, Plan { ..dear_plan, prices: [10; 5] }) == :charge_more
  expect advice_for(dear_day(0, rush(10)), Plan { ..dear_plan, prices: [30, 30, 29, 30, 30] })
    == :charge_more
  expect advice_for(dear_day(0, rush(10)), dear_plan) == :hire

  slow = Plan { counts: [6; 5], prices: [30; 5] }
  both = dear_day(5, rush(10), orders: slow)
  expect both.count_of(:too_dear) >= 5 and both.idle_ticks > 240 and both.count_of(:balked) >= 10
  expect advice_for(both, slow) == :hurry
}

test "advice on prices stays until a later plan leaves no room to follow it" {
  today = dear_day(5, rush(10))
  (usual, mixed) = (Plan { ..dear_plan, prices: [10; 5] }, Plan { ..dear_plan, prices: [20; 5] })
  expect evening_advice(today, dear_plan, mixed) == :charge_less
  expect evening_advice(today, dear_plan, usual) == :charge_more
  expect evening_advice(today, usual, mixed) == :charge_more
  expect evening_advice(today, usual, dear_plan) == :charge_less
}

// A dozen would be enough to call the line slow or full, or to outweigh those who saw no trick.
test "the advice is what it would have been without those who were sent away" {
  (near, far) = (stroller(28, -1, 280), stroller(28, -1, 800))
  (people, tricks, advice) = each(
    ([regular(0), near, near, near], 0, Advice.tease_more),
    ([regular(0), far, far, near], 2, Advice.be_seen),
    ([regular(0), near, near, far], 6, Advice.learn_tricks),
  )
  var today = Day(Kit {}, people + List.filled_by(12, i => regular(500 + 10 * i)))
  while not today.is_over() {
    today.advance(flat_plan(tricks), to_send_away: today.line().filter(id => id >= people.size))
  }

  expect today.count_of(:sent_away) == 12 and advice_for(today, flat_plan(tricks)) == advice
  expect advice_after(people, tricks) == advice
}

// The rest of these read the advice from the evening's report.
test "the advice goes by the player's own plan" with test_tabs {
  tab = open_game()
  set_tricks(tab, [0, 0, 0, 0, 0])
  play_a_day(tab)
  expect tab.has_text(css(".advice"), "Tease for longer")
  tab.store(:local, "plan", json.encode(flat_plan(6)))
  expect tab.has_text(css(".advice"), "A longer paddle")
}

test "the evening's advice stays as it was, if it can still be followed under a later plan"
    with test_tabs {
  tab = resume(season_after(2, flat_plan(0), []))
  set_tricks(tab, [6, 0, 0, 0, 0])
  play_a_day(tab)
  given = tab.texts(css(".advice"))
  tab.store(:local, "plan", json.encode(Plan {}))
  tab.reload()
  expect given.size == 1 and tab.texts(css(".advice")) == given
}

test "buyers who stepped straight up may wait too long to tip, but the line isn't blamed"
    with test_tabs {
  set_time_limit(120s)
  tab = resume(season_after(1, Plan { counts: [6, 1, 1, 1, 1], prices: [15; 5] }, []))
  set_tricks(tab, [6, 1, 1, 1, 1])
  set_prices(tab, [15; 5])
  play_a_day(tab)
  expect tab.is_visible("You took ₺89")
  expect tab.texts(css(".reasons li")).has("Waited too long to tip 3")
  expect tab.texts(css(".advice"))
    == ["Your prices left the stall idle. Charge less when the line is short."]
}

const last_words = "That was the last day of the summer."

test "the ninth evening has its advice, and the tenth says that it was the last" with test_tabs {
  set_time_limit(120s)
  tab = resume(season_after(8, tapered_plan(), []))
  set_tricks(tab, tapered_tricks)
  play_a_day(tab)
  expect tab.is_visible("You took ₺304")
  expect tab.has_text(css(".advice"), "The line cost you sales and tips")
  tab.click("Next morning")
  play_a_day(tab)
  expect tab.is_visible("You took ₺387") and tab.texts(css(".advice")) == [last_words]
  tab.reload()
  expect tab.is_visible("You took ₺387") and tab.texts(css(".advice")) == [last_words]
  tab.click("End the season")
  expect tab.has_text(css(".notice"), "You took ₺2,879,")
}

test "an evening gives advice just if there's a morning to follow it in" with test_tabs {
  set_time_limit(240s)
  tab = open_game()
  set_tricks(tab, [each(0, 6); 5])
  for day in 1..=10 {
    play_a_day(tab)
    report = tab.texts(css("aside"))[0]
    tab.click(css("aside .primary"))
    has_a_morning = tab.is_visible("Open the stall")
    expect has_a_morning == (day < 10)
    expect Advice.all.count(advice => report.contains(advice.text)) == Int(has_a_morning)
    expect report.contains(last_words) == not has_a_morning
  }
}
