// The buttons that control the clock.
import icons { Icon }
import ../paint/people { color_of }
import ../rules/outcome { Fate }
import ../state/game
import ../state/playback

pub view Transport() {
  <div class="row transport">
    <button
      class="pause"
      data-tip="Pause or play"
      data-tip-keys="P"
      on.click={playback.toggle_pause()}
    >
      if playback.is_paused {
        <Icon name={icons.play}/>"Play"
      } else {
        <Icon name={icons.pause}/>"Pause"
      }
    </button>
    <div class="segmented" role="group" aria-label="Speed">
      for speed in playback.speeds {
        <button
          data-tip="Speed"
          data-tip-keys={speed}
          aria-pressed={speed == playback.speed}
          on.click={playback.set_speed(speed)}
        >
          "{speed}×"
        </button>
      }
    </div>
    if game.is_daytime {
      <button class="end" on.click={game.skip_to_evening()}>
        <Icon name={icons.sunset}/>"Skip to evening"
      </button>
    } else {
      <ul class="fates end" aria-label="What the colors mean">
        for fate in Fate.all {
          <li style.color={color_of(fate)}><Icon name={icons.shirt}/><span>{fate.title}</span></li>
        }
      </ul>
    }
  </div>
}
