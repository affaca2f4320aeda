// The sliders that set the teasing plan.
import ../game
import ../rules/plan { LineLength, line_length, most_tricks }

pub view Orders() {
  <section class="panel" aria-label="Teasing plan">
    <h2>"How long to tease"</h2>
    <p class="muted">
      "Tricks draw the crowd, but the line waits for each one. You can change this while you're open."
    </p>
    <div>
      for length in LineLength.all { <Order length={length}/> }
    </div>
  </section>
}

view Order(length: LineLength) {
  live count = game.plan.tricks_for(length)

  <label
    class="order"
    class.in-force={game.phase == :open and line_length(game.frame.waiting) == length}
  >
    <span>{length.title}</span>
    <b>
      if @count == 0 { "Just serve" } else { {@count.with_noun("trick", "tricks")} }
    </b>
    <input
      type="range"
      aria-label={length.title}
      min="0"
      max={most_tricks}
      value={@count}
      on.input={game.set_tricks(length, value)}
    />
  </label>
}
