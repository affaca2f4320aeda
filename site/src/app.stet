import browser
import ./paint/backdrop { Ambience }
import ./paint/scene { Scene }

fn animate(canvas: HTMLCanvasElement) {
  loop {
    seconds = (await Window.next_frame()) / 1000.0
    scene.draw(canvas, Scene { ambience: Ambience { weather: :sunny, progress: 0.0, seconds } })
  }
}

view Page() {
  <main>
    <canvas role="img" aria-label="The promenade" on.mount={await animate(element)}></canvas>
  </main>
}
