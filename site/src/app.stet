import browser
import ./game
import ./paint/scene

fn animate(canvas: HTMLCanvasElement) {
  var last_frame = await Window.next_frame()
  loop {
    now = await Window.next_frame()

    // A hidden tab gets no frames, so a long gap counts as a short one.
    game.pass_time(min(now - last_frame, 250.0) / 1000.0)
    last_frame = now
    match game.film {
      some(film) => scene.draw_film(canvas, film, :sunny, game.time)
      none => scene.draw_morning(canvas, game.season.kit, :sunny, now / 1000.0)
    }
  }
}

view Page() {
  <main>
    <canvas role="img" aria-label="The promenade" on.mount={await animate(element)}></canvas>
    if game.film is none {
      <button on.click={game.open_stall()}>"Open the stall"</button>
    }
  </main>
}
