// The card that tells the story of the visitor who's being followed.
import icons { Icon }
import ../diary
import ../paint/people { color_of }
import ../rules/visitor { Visitor }
import ../state/following
import ../state/game
import ../state/playback
import ../wording { clock }

// `is_being_sent_away` is true from the press of "Send away" until the tick in which they turn to
// leave.
pub view Portrait(visitor: Visitor, is_being_sent_away: Bool, on.send_away) {
  live is_leaving = is_being_sent_away or (visitor.outcome == :sent_away and visitor.is_present())

  // When the button goes, the card takes the focus from it.
  <section class="portrait" aria-label="Following" tabindex="-1">
    <header>
      <div>
        <h2>{visitor.person.name}</h2>
        <small>"{diary.kind_of(visitor.person)}, {diary.appetite(visitor.person.hunger)}"</small>
      </div>
      <button
        class="ghost icon small"
        aria-label="Stop following"
        on.click={following.follow(none)}
      >
        <Icon name={icons.x}/>
      </button>
    </header>
    // This comes before the story, so that it stays put as that grows.
    if game.is_daytime {
      <div class="sending-away" aria-live="polite">
        if @is_leaving {
          <strong>"Leaving"</strong>
        } else if visitor.can_be_sent_away() {
          <button class="small" on.click={on.send_away()}>"Send away"</button>
        } else if visitor.doing == :queuing {
          <small>"They've paid, so they stay for their cone."</small>
        }
      </div>
    }
    <ol>
      for i, entry in diary.story_of(visitor) key i {
        <li class.to-come={entry.tick > playback.tick}>
          <b>"{clock(entry.tick)} "</b>{entry.text}
        </li>
      }
    </ol>
    if game.is_evening {
      <p style.border-color={color_of(visitor.outcome.fate)}>
        "{visitor.outcome.fate.title}. {visitor.outcome.reason}."
      </p>
    } else if visitor.story.is_empty() {
      <small>"They haven't seen a trick today."</small>
    }
  </section>
}
