import browser
import ./paint/backdrop { Ambience }
import ./rules/kit { Kit }
import ./rules/tricks { Trick }
import ./paint/paddle { Motion }
import ./paint/scene { Scene }

fn animate(canvas: HTMLCanvasElement) {
  loop {
    seconds = (await Window.next_frame()) / 1000.0
    ambience = Ambience { weather: :sunny, progress: 0.0, seconds }
    trick = Trick.all[(seconds / 2.0).floor().to_int_clamped(0) % Trick.all.size]
    motion = Motion { act: :teasing(trick), progress: (seconds / 2.0).floor_mod(1.0) }
    scene.draw(canvas, Scene { ambience, kit: Kit {}, motion })
  }
}

view Page() {
  <main>
    <canvas role="img" aria-label="The promenade" on.mount={await animate(element)}></canvas>
  </main>
}
