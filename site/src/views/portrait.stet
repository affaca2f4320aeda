// The card that tells the story of the visitor who's being followed.
import icons { Icon }
import ../diary
import ../game
import ../paint/people { color_of }
import ../rules/visitor { Visitor }
import ../wording { clock }

pub view Portrait(visitor: Visitor) {
  <section class="portrait" aria-label="Following">
    <header>
      <div>
        <h2>{visitor.person.name}</h2>
        <small>"{diary.kind_of(visitor.person)}, {diary.appetite(visitor.person.hunger)}"</small>
      </div>
      <button class="ghost icon small" aria-label="Stop following" on.click={game.follow(none)}>
        <Icon name={icons.x}/>
      </button>
    </header>
    <ol>
      for i, entry in diary.story_of(visitor) key i {
        <li class.to-come={entry.tick > game.tick}><b>"{clock(entry.tick)} "</b>{entry.text}</li>
      }
    </ol>
    if game.phase == :evening {
      <p style.border-color={color_of(visitor.outcome.fate)}>
        "{visitor.outcome.fate.title}. {visitor.outcome.reason}."
      </p>
    } else if visitor.story.is_empty() {
      <small>"They haven't seen a trick today."</small>
    }
  </section>
}
