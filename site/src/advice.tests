import ./rules/helpers { flat_plan, played, regular, stroller }
import ./rules/kit { Kit }
import ./rules/person { Person }

fn advice_after(people: [Person], tricks: Int) -> Advice {
  advice_for(played(Day(Kit {}, people), flat_plan(tricks)), flat_plan(tricks))
}

test "the advice names the day's trouble" {
  (near, far) = (stroller(28, -1, 280), stroller(28, -1, 800))
  expect advice_after([regular(0), near, near, near], 0) == :tease_more
  expect advice_after([regular(0, hunger: 10), near], 6) == :hurry
  expect advice_after(List.filled(10, regular(0, hunger: 10)), 1) == :hire
  expect advice_after([regular(0), far], 2) == :be_seen
  expect advice_after([regular(0), near], 6) == :learn_tricks
}

test "the advice doesn't suggest buying what's already owned" {
  everything = Kit { tricks: Trick.all.map(trick => trick), paddle: :mast }
  expect advice_for(played(Day(everything, [regular(0)]), flat_plan(2)), flat_plan(2)) == :fine_tune
}

test "the advice doesn't suggest moving a slider that's already at its end" {
  far = stroller(28, -1, 800)
  expect advice_after([regular(0), far, far, far], 6) == :be_seen
  only_when_idle = Plan { counts: [6, 0, 0, 0, 0] }
  today = played(Day(Kit {}, [regular(0, hunger: 10)]), only_when_idle)
  expect advice_for(today, only_when_idle) == :hire
}
