// Tells one visitor's story in words.
import ./rules/outcome { Event, Happening }
import ./rules/person { Hunger, Person }
import ./rules/visitor { Visitor }
import ./wording { lira }

pub data Entry { tick: Int, text: Text }

pub table appetite(hunger: Hunger) -> Str {
  0..=2 => "hardly hungry"
  3..=5 => "peckish"
  6..=8 => "hungry"
  else  => "starving"
}

pub fn kind_of(person: Person) -> Text {
  if person.is_regular { return "Regular" }
  origin = if person.local is none { "Tourist" } else { "Local" }
  if person.is_child { "{origin} child" } else { origin }
}

// A regular agreed to their price before they came, so there's no event for that.
pub fn story_of(visitor: Visitor) -> List<Entry> {
  var told = entries(visitor.story)
  if visitor.person.is_regular and visitor.agreed is some(price) {
    text = "Came for a cone, and agreed to {lira(price)}"
    told.insert(0, Entry { tick: visitor.person.arrives, text })
  }

  told
}

// A run of tricks shares one entry, which shows at a glance how the repeats wore thin.
fn entries(story: [Event]) -> List<Entry> {
  var told = List<Entry>(), start = 0
  while start < story.size {
    run = first_run(story[start..])
    text = if run.size == 1 { tell(run[0].what) } else { tell_run(run) }
    told.push(Entry { tick: run[0].tick, text })
    start += run.size
  }

  told
}

// The tricks that these events begin with, or else just the first event.
fn first_run(events: [Event]) -> [Event] {
  end = events.find_where(event => event.what is not :saw(_, _) | :was_blocked(_)) else events.size
  events[..max(end, 1)]
}

fn tell_run(run: [Event]) -> Text {
  wows =
    run.map(event => if event.what is :saw(_, impression) { "{impression}" } else { "blocked" })
  "Wow from {run.size} tricks: {wows.join(", ")}"
}

fn tell(what: Happening) -> Text {
  match what {
    :saw(trick, impression) => "Saw {trick.title}, for {impression} wow"
    :was_blocked(trick) => "Couldn't see {trick.title}"
    :stopped => "Stopped to watch"
    :was_tempted(price) => "Decided on a cone, and agreed to {lira(price)}"
    :joined_line(0) => "Walked right up"
    :joined_line(ahead) => "Joined the line, with {ahead} ahead"
    :paid(price) => "Paid {lira(price)}"
    :got_cone(0) => "Got a cone, and left no tip"
    :got_cone(tip) => "Got a cone, and tipped {lira(tip)}"
    :left(outcome) => outcome.reason
  }
}
