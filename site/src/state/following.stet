// Whose story is showing.
import ./game
import ./playback

// The number of the visitor who's being followed.
pub var followed: Int? = none

pub fn follow(id: Int?) { @followed = id }

// Follows the next person to the right or left, and goes round at the end of the promenade.
pub fn follow_next(is_leftward: Bool) {
  var ids = playback.frame.figures.sorted_by(figure => figure.to.x).map(figure => figure.id)
  if is_leftward { ids.reverse() }
  @followed = match ids.find_where(id => id == @followed) {
    some(at) => ids[(at + 1) % ids.size]
    none => ids.first()
  }
}

// Follows someone from the moment that they arrived.
pub fn replay_visit(id: Int) {
  if game.phase.film() is some(film) { playback.seek(film.day.visitors[id].person.arrives) }
  @followed = id
  playback.play()
}
