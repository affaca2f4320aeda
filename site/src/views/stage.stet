// The canvas, with the morning's notice, the gauges and the story card. Each of those lies over the
// picture if there's room, and otherwise sits below it.
import browser
import ../paint/backdrop { Ambience }
import ../paint/scene
import ../rules/day { closing_tick }
import ../state/browsing
import ../state/following
import ../state/game
import ../state/playback
import ../state/saves
import ../wording { clock, lira }
import ./portrait { Portrait }
import ./standing { ask_to_start_over }

fn animate(canvas: HTMLCanvasElement) {
  var last_frame = await Window.next_frame()
  loop {
    now = await Window.next_frame()

    // A hidden tab gets no frames, so a long gap counts as a short one.
    playback.pass_time(min(now - last_frame, 250.0) / 1000.0)
    last_frame = now
    weather = game.occasion.weather
    match game.phase.film() {
      some(film) => scene.draw_film(
        canvas, film, weather, playback.board, playback.time, game.is_evening, following.followed,
      )
      none => draw_morning(canvas, now)
    }
  }
}

pub fn draw_morning(canvas: HTMLCanvasElement, now: F64) {
  // Once the season is over, the sun stays down.
  progress = if game.is_finished { 1.0 } else { 0.0 }
  ambience = Ambience { weather: game.occasion.weather, progress, seconds: now / 1000.0 }
  scene.draw_morning(canvas, saves.season.kit, browsing.tried_out, playback.board, ambience)
}

pub view Stage() {
  <div class="stage" id="stage">
    // With a keyboard, people are followed by the shortcuts in keys.stet.
    <canvas
      role="img"
      aria-label="The promenade"
      on.mount={await animate(element)}
      on.pointerup={following.follow(scene.visitor_under(event, playback.frame, playback.time))}
    ></canvas>
    if game.is_finished {
      <Farewell/>
    } else if game.is_morning {
      <Forecast/>
    } else {
      <Gauges/>
    }
    if game.phase.film() is some(film) and following.followed is some(id) {
      <Portrait
        visitor={film.day.visitors[id]}
        is_being_sent_away={film.is_being_sent_away(id)}
        on.send_away={game.send_away(id)}
      />
    }
  </div>
}

view Forecast() {
  <div class="notice">
    <div>
      <h2>{game.occasion.title}</h2>
      <p>{game.occasion.forecast()}</p>
      <small>
        "{game.occasion.visitors} people are coming, and {game.occasion.locals} are locals."
      </small>
    </div>
    <button class="primary" on.click={game.open_stall()}>"Open the stall"</button>
  </div>
}

view Farewell() {
  live sold = saves.season.ledger.sum(books => Int(books.buyers))

  <div class="notice">
    <div>
      <h2>"Summer is over, {saves.season.rank().title}"</h2>
      <p>
        "You took {lira(saves.season.takings())}, and all {@sold} buyers got their cone in the end."
      </p>
    </div>
    <button class="primary" on.click={await ask_to_start_over()}>"Play another season"</button>
  </div>
}

view Gauges() {
  live sign = if game.is_evening {
    "Replay"
  } else if playback.tick < closing_tick {
    "Open"
  } else {
    "Closed"
  }

  <dl class="gauges">
    <div><dt>{@sign}</dt><dd>{clock(playback.tick)}</dd></div>
    <div><dt>"Watching"</dt><dd>{playback.frame.crowd.size}</dd></div>
    <div><dt>"In line"</dt><dd>{playback.frame.waiting}</dd></div>
    <div><dt>"Cones"</dt><dd>{playback.frame.sold}</dd></div>
    <div><dt>"Takings"</dt><dd>{lira(playback.frame.takings)}</dd></div>
    <div><dt>"Price"</dt><dd>{lira(playback.board)}</dd></div>
  </dl>
}
