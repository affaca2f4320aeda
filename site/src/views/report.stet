// The evening's account of the money, and of every visitor.
import ../advice { evening_advice }
import ../paint/people { color_of }
import ../rules/day { Day }
import ../rules/outcome { Fate, Outcome }
import ../rules/plan { Plan }
import ../rules/tally { Tally, sales_to, tips_from }
import ../state/game
import ../state/saves
import ../wording { lira }

pub view Report(day: Day, closing_plan: Plan) {
  live tally = Tally.of(day.visitors)
  live is_last_day = saves.season.next_occasion() is none

  <section class="panel" aria-label="The day's report">
    <div>
      <h2 class="takings">"You took {lira(@tally.takings)}"</h2>
      <p class="muted">
        "{@tally.buyers.with_noun("cone", "cones")}, and {lira(tips_from(day.visitors))} in tips"
      </p>
      <ul class="sales" aria-label="Cones sold at each price">
        for sales in sales_to(day.visitors) key sales.price {
          <li>"{sales.cones} at {lira(sales.price)}"</li>
        }
      </ul>
    </div>
    <Dots day={day}/>
    <Group day={day} title="Buyers" total={@tally.buyers} fates={[:bought]}/>
    <Group day={day} title="Watchers" total={@tally.watchers} fates={[:watched, :walked_away]}/>
    <Group day={day} title="Passed by" total={@tally.passed} fates={[:passed]}/>
    <h3 class="total">"Visitors " <span>{@tally.visitors}</span></h3>
    <p class="advice">
      if @is_last_day {
        "That was the last day of the summer."
      } else {
        {evening_advice(day, closing_plan, saves.plan).text}
      }
    </p>
    <button class="primary" on.click={game.go_to_morning()}>
      if @is_last_day { "End the season" } else { "Next morning" }
    </button>
  </section>
}

// There's a dot for each visitor.
view Dots(day: Day) {
  <div class="dots" aria-hidden="true">
    for ending in Outcome.all {
      for _ in 0..day.count_of(ending) { <i style.background-color={color_of(ending.fate)}></i> }
    }
  </div>
}

view Group(day: Day, title: Str, total: Int, fates: List<Fate>) {
  <div>
    <h3>"{title} " <span>{total}</span></h3>
    <ul class="reasons">
      for ending in Outcome.all {
        count = day.count_of(ending)
        if count == 0 or not fates.has(ending.fate) { continue }
        <li>
          <i style.background-color={color_of(ending.fate)}></i>
          "{ending.reason} "
          <span>{count}</span>
        </li>
      }
    </ul>
  </div>
}
