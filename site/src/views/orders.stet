// The sliders that set the plan's tricks and prices.
import ../rules/plan { LineLength, highest_price, lowest_price, most_tricks, usual_price }
import ../state/game
import ../state/playback
import ../state/saves
import ../wording { lira }
import ./slider { Slider }

pub view Orders() {
  <section class="panel" aria-label="Teasing plan">
    <h2>"Tricks and prices"</h2>
    <p class="muted">
      "Tricks draw the crowd, but the line waits for each one. A dearer cone takes a longer show to sell, and regulars never pay over {lira(usual_price)}. You can change this while you're open."
    </p>
    <div>
      for length in LineLength.all { <Order length={length}/> }
    </div>
  </section>
}

view Order(length: LineLength) {
  live count = saves.plan.tricks_for(length)
  live price = saves.plan.price_for(length)

  <div class="order" class.in-force={game.is_daytime and playback.frame.row == length}>
    <span>{length.title}</span>
    <Slider
      aria-label={length.title}
      min="0"
      max={most_tricks}
      setting={@count}
      on.set={saves.set_tricks(length, value)}
    />
    <b>
      if @count == 0 { "Just serve" } else { {@count.with_noun("trick", "tricks")} }
    </b>
    <Slider
      class="price"
      aria-label="Price with {length.title.lower_ascii()}"
      aria-valuetext={lira(@price)}
      min={lowest_price}
      max={highest_price}
      setting={@price}
      on.set={saves.set_price(length, value)}
    />
    <strong>{lira(@price)}</strong>
  </div>
}
