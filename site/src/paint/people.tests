import ../rules/day { Day }
import ../rules/film { Film }
import ../rules/helpers { flat_plan, regular, stroller }
import ../rules/kit { Kit }

test "a spectator is drawn sitting just when there's an usher" {
  has_usher = each(false, true)
  staff = if has_usher { Kit { helpers: [:usher] } } else { Kit {} }
  var short_film = Film(Day(staff, [regular(0), stroller(28, -1, 280)]), flat_plan(2))
  short_film.roll_to(40, flat_plan(2))
  expect short_film.frames[40].figures.map(figure => pose_of(figure, 40.0).is_seated)
    == [false, has_usher]
}
