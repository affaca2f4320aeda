const ada = Person { name: "Ada", arrives: 0, entrance: Spot { x: -300, y: 300 }, hunger: 0 }

fn Visitor.live_for(edit self, ticks: Int, is_open: Bool = true, place: Int = 0) {
  for tick in 0..ticks {
    @live(Surroundings { tick, is_open, kit: Kit {}, crowd: [], place })
  }
}

fn arrived(person: Person) -> Visitor {
  var visitor = Visitor(person)
  visitor.live_for(1)
  visitor
}

fn in_line(hunger: Int) -> Visitor {
  var visitor = Visitor(Person { ..ada, is_regular: true, hunger })
  while visitor.doing is not :queuing { visitor.live_for(1) }
  visitor
}

fn Visitor.be_served_in_full(edit self) {
  while @doing != :leaving { _ = @be_served(Kit {}, 1, :snatch, 0) }
}

test "a passerby stops only for a trick that they can see" {
  var visitor = arrived(ada)
  visitor.react(:snatch, :too_far, 1)
  expect visitor.doing == :strolling and visitor.outcome == :missed
  visitor.react(:snatch, :blocked, 2)
  expect visitor.doing == :strolling and visitor.outcome == :hidden
  visitor.react(:snatch, :clear, 3)
  expect visitor.doing == :watching(3) and visitor.delight == 48
}

test "a trick has to be new enough, and good enough" {
  var memory = Memory()
  _ = memory.witness(:snatch)
  var jaded = arrived(Person { ..ada, memory }), fussy = arrived(Person { ..ada, fussiness: 49 })
  jaded.react(:snatch, :clear, 1)
  fussy.react(:snatch, :clear, 1)
  expect jaded.outcome == :stale and fussy.outcome == :unimpressed
  jaded.react(:empty_cone, :clear, 2)
  expect jaded.doing == :watching(2)
}

test "a spectator who leaves says why" {
  (sights, outcome) = each(
    ([Sight.clear, :too_far, :too_far], Outcome.drifted_off),
    ([Sight.clear, :clear, :clear], Outcome.bored),
    ([Sight.clear, :clear, :blocked], Outcome.crowded_out),
  )
  var visitor = arrived(ada)
  for sight in sights { visitor.react(:snatch, sight, 0) }
  visitor.live_for(70)
  expect visitor.doing == :leaving and visitor.outcome == outcome
}

test "a hungry spectator is tempted into the line" {
  var visitor = arrived(Person { ..ada, hunger: 9 })
  visitor.react(:stretch, :clear, 0)
  visitor.live_for(70)
  expect visitor.doing is :queuing
}

test "the hungrier someone is, the sooner they give up" {
  (hunger, patience) = each((10, 130), (3, 270))
  var visitor = in_line(hunger)
  visitor.live_for(patience)
  expect visitor.doing is :queuing
  visitor.live_for(1)
  expect visitor.outcome == :gave_up and visitor.spent() == 0
}

test "a full line or a closed stall turns people away" {
  var early = Visitor(Person { ..ada, is_regular: true }), late = in_line(5)
  early.live_for(100, place: 10)
  late.live_for(1, is_open: false)
  expect early.outcome == :balked and late.doing == :leaving and late.outcome == :shut_out
}

test "someone who has paid outwaits their patience and closing time, but doesn't tip" {
  var visitor = in_line(10)
  visitor.react(:toss, :clear, 0)
  visitor.pay(0)
  visitor.pay(0)
  visitor.live_for(1000, is_open: false)
  visitor.be_served_in_full()
  expect visitor.cones == 1 and visitor.spent() == 10 and visitor.outcome == :kept_waiting
}

test "a happy buyer tips for what they saw" {
  var visitor = in_line(5)
  visitor.react(:toss, :clear, 0)
  visitor.react(:toss, :clear, 0)
  visitor.be_served_in_full()
  expect visitor.cones == 1 and visitor.spent() == 13 and visitor.outcome == :delighted
}
