import ../rules/day { Day }
import ../rules/film { Film }
import ../rules/helpers { flat_plan, morning_of, regular, stroller, tapered_plan }
import ../rules/kit { Kit }
import ./stall { board_center, board_size }

test "a spectator is drawn sitting just when there's an usher" {
  has_usher = each(false, true)
  staff = if has_usher { Kit { helpers: [:usher] } } else { Kit {} }
  var short_film = Film(Day(staff, [regular(0), stroller(28, -1, 280)]), flat_plan(2))
  short_film.roll_to(40, flat_plan(2))
  expect short_film.frames[40].figures.map(figure => pose_of(figure, 40.0).is_seated)
    == [false, has_usher]
}

// A name is the highest thing over anyone's head. It rises 55 pixels, and is at most 160 across.
test "nobody at the festival gets in front of the board, and nor do their signs" {
  set_time_limit(120s)
  orders = tapered_plan()
  var festival = Film(morning_of(:festival).begin(:festival), orders)
  festival.roll_to(5000, orders)
  for frame in festival.frames {
    for figure in frame.figures {
      gap = crown_of(figure, 0.0) - board_center
      expect gap.y > board_size.y / 2.0 + 55.0 or gap.x.abs() > board_size.x / 2.0 + 80.0
    }
  }
}

test "someone who's sent away walks off frowning, like someone who has lost patience" {
  cast = [regular(0), regular(4), regular(8), regular(12, hunger: 10)]
  var short_film = Film(Day(Kit {}, cast), flat_plan(6))
  short_film.roll_to(20, flat_plan(6))
  short_film.send_away(1)
  short_film.roll_to(200, flat_plan(6))
  expect short_film.day.visitors[3].outcome == :gave_up
  for (id, tick) in [(1, 30), (3, 200)] {
    figure =
      short_film.frames[tick].figures.first_where(it => it.id == id) else panic("they're there")
    expect figure.doing == :leaving and pose_of(figure, 0.0).smile == -0.5
  }
}
