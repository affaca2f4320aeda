import ./rules/day { Day }
import ./rules/helpers { flat_plan, played, regular }
import ./rules/kit { Kit }

test "a run of tricks is told in one entry" {
  happenings: List<Happening> = [
    :saw(:snatch, 48), :stopped, :saw(:snatch, 24), :was_blocked(:flip), :saw(:snatch, 12),
    :left(:bored),
  ]
  story = List.filled_by(happenings.size, tick => Event { tick, what: happenings[tick] })
  expect entries(story) == [
    Entry { tick: 0, text: "Saw The Snatch, for 48 wow" },
    Entry { tick: 1, text: "Stopped to watch" },
    Entry { tick: 2, text: "Wow from 3 tricks: 24, blocked, 12" },
    Entry { tick: 5, text: "Tired of the repeats" },
  ]
}

test "only someone who finds the counter free walks right up" {
  today = played(Day(Kit {}, [regular(0), regular(4), regular(8)]), flat_plan(6))
  expect today.visitors.map(guest => entries(guest.story)[0].text)
    == ["Walked right up", "Joined the line, with 1 ahead", "Joined the line, with 2 ahead"]
}

expect entries([]).is_empty()
