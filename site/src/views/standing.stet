// How the season is going, and how it ended.
import fields
import extra/data_table { column }
import widgets/dialog
import ../rules/calendar { Occasion }
import ../rules/season { Rank }
import ../rules/tally { Tally }
import ../state/game
import ../state/saves
import ../wording { lira }

pub fn ask_to_start_over() {
  detail = "You'll lose this season's takings, tricks, paddles and helpers."
  if await dialog.confirm(
    "Start a new season?",
    detail: detail,
    accept: "Start over",
    is_destructive: true,
  ) {
    game.start_season()
  }
}

pub view Standing() {
  <section class="panel standing" aria-label="Your season">
    <h2>{saves.season.rank().title}</h2>
    <progress
      aria-label="The season's takings"
      max={Rank.sultan.takings}
      value={saves.season.takings()}
    ></progress>
    <p class="muted">
      "You've taken {lira(saves.season.takings())} this season."
      if saves.season.next_rank() is some(next) {
        " It takes {lira(next.takings)} to be a {next.title}."
      }
    </p>
    if saves.best is some(best) { <p class="best">"Best season: {lira(best)}"</p> }
    if game.is_finished {
      <ol class="list">
        for rank in Rank.all {
          <li class.muted={rank.takings > saves.season.takings()}>
            <div>{rank.title}</div>{lira(rank.takings)}
          </li>
        }
      </ol>
    } else {
      <button class="ghost small" on.click={await ask_to_start_over()}>"New season"</button>
    }
  </section>
}

pub data Line {
  day: Int,
  title: Text,
  buyers: Int,
  watchers: Int,
  passed: Int,
  visitors: Int,
  takings: Int,
}

pub Line is fields.Fields

fn line_for(occasion: Occasion, books: Tally) -> Line {
  Line {
    day: Int(occasion) + 1,
    title: occasion.title,
    buyers: books.buyers,
    watchers: books.watchers,
    passed: books.passed,
    visitors: books.visitors,
    takings: books.takings,
  }
}

pub view Ledger() {
  live lines = List.filled_by(
    saves.season.ledger.size,
    day => line_for(Occasion.all[day], saves.season.ledger[day]),
  )
  live columns = [
    column("day", "Day"), column("title", "Occasion"), column("buyers", "Buyers"),
    column("watchers", "Watchers"), column("passed", "Passed by"), column("visitors", "Visitors"),
    column("takings", "Takings"),
  ]
  live table = data_table.table(@lines, line => line.title, @columns)

  <section class="panel ledger">
    <h2>"The season's books"</h2>
    <data_table.Table table={@table} label="Days">
      view cell(line, field) {
        if field == "takings" { "{lira(line.takings)}" } else { "{@table.cell_text(line, field)}" }
      }
    </data_table.Table>
  </section>
}
