const ada = Person { name: "Ada", arrives: 0, entrance: Spot { x: -300, y: 300 }, hunger: 0 }

fn Visitor.live_for(
  edit self,
  ticks: Int,
  is_open: Bool = true,
  place: Int = 0,
  board: Price = 10,
) {
  for tick in 0..ticks {
    @live(Surroundings { tick, is_open, kit: Kit {}, crowd: [], place, board })
  }
}

fn arrived(person: Person) -> Visitor {
  var visitor = Visitor(person)
  visitor.live_for(1)
  visitor
}

fn in_line(hunger: Int) -> Visitor {
  var visitor = Visitor(Person { ..ada, is_regular: true, hunger })
  while visitor.doing is not :queuing { visitor.live_for(1) }
  visitor
}

fn Visitor.be_served_in_full(edit self, tricks: TrickCount, spectators: Int) {
  crowd = List.filled(spectators, Body { at: Spot { x: 0, y: 500 }, height: 175 })
  while @doing != :leaving {
    _ = @be_served(Kit {}, tricks, :snatch, 10, 0)
    @live(Surroundings { tick: 0, is_open: true, kit: Kit {}, crowd, place: 0, board: 10 })
  }
}

test "a passerby stops only for a trick that they can see" {
  var visitor = arrived(ada)
  visitor.react(:snatch, :too_far, 1)
  expect visitor.doing == :strolling and visitor.outcome == :missed
  visitor.react(:snatch, :blocked, 2)
  expect visitor.doing == :strolling and visitor.outcome == :hidden
  visitor.react(:snatch, :clear, 3)
  expect visitor.doing == :watching(3) and visitor.delight == 48
}

test "a trick has to be new enough, and good enough" {
  var memory = Memory()
  _ = memory.witness(:snatch)
  var jaded = arrived(Person { ..ada, memory }), fussy = arrived(Person { ..ada, fussiness: 49 })
  jaded.react(:snatch, :clear, 1)
  fussy.react(:snatch, :clear, 1)
  expect jaded.outcome == :stale and fussy.outcome == :unimpressed
  jaded.react(:empty_cone, :clear, 2)
  expect jaded.doing == :watching(2)
}

test "no trick makes another one fresh again" {
  (first, between) = (Trick.all[each(0..7)], Trick.all[each(0..7)])
  var visitor = in_line(5)
  for trick in [first, between, first] { visitor.react(trick, :clear, 0) }
  worn = Int(first.wow) / if between == first { 4 } else { 2 }
  expect visitor.story.last()?.what == :saw(first, worn)
}

test "a spectator who leaves says why" {
  (sights, outcome) = each(
    ([Sight.clear, :too_far, :too_far], Outcome.drifted_off),
    ([Sight.clear, :clear, :clear], Outcome.bored),
    ([Sight.clear, :clear, :blocked], Outcome.crowded_out),
  )
  var visitor = arrived(ada)
  for sight in sights { visitor.react(:snatch, sight, 0) }
  visitor.live_for(100)
  expect visitor.doing == :leaving and visitor.outcome == outcome
}

test "a hungry spectator is tempted into the line" {
  var visitor = arrived(Person { ..ada, hunger: 10 })
  visitor.react(:stretch, :clear, 0)
  visitor.live_for(70)
  expect visitor.doing is :queuing
}

test "a long line puts a spectator off" {
  var visitor = arrived(Person { ..ada, hunger: 10 })
  visitor.react(:stretch, :clear, 0)
  visitor.live_for(70, place: 6)
  expect visitor.doing is :watching(_)
}

// With a hunger of 10, The Sky Toss is worth 1,200 to them, and each repeat half as much again.
test "a dearer cone takes a longer show" {
  (tosses, place, dearest) = each((1, 0, 10), (2, 5, 13), (4, 0, 15), (4, 6, 12), (1, 6, 7))
  var visitor = arrived(Person { ..ada, hunger: 10 })
  for _ in 0..tosses { visitor.react(:toss, :clear, 0) }
  visitor.live_for(20, place: place, board: dearest + 1)
  expect visitor.doing is :watching(_) and visitor.agreed is none
  visitor.live_for(20, place: place, board: dearest)
  expect visitor.doing == :heading_for_line and visitor.agreed == dearest
}

test "someone who has decided stays, and pays the lower of their own price and the board's" {
  (board, price) = each((30, 8), (8, 8), (5, 5))
  var visitor = arrived(Person { ..ada, hunger: 10 })
  visitor.react(:toss, :clear, 0)
  visitor.live_for(20, board: 8)
  visitor.live_for(70, board: 30)
  visitor.pay(board, 0)
  visitor.be_served_in_full(0, 0)
  expect (visitor.agreed, visitor.spent(), visitor.cones) == (some(8), price, 1)
}

// The Long Stretch is worth just 1,000 to the hungriest, and holds them for 100 ticks.
test "it's too dear only for someone who would have decided at ₺10 as they left" {
  (hunger, place, is_open, outcome) = each(
    (10, 5, true, Outcome.too_dear),
    (9, 5, true, Outcome.drifted_off),
    (10, 6, true, Outcome.drifted_off),
    (10, 5, false, Outcome.drifted_off),
  )
  var visitor = arrived(Person { ..ada, hunger })
  visitor.react(:stretch, :clear, 0)
  visitor.live_for(20, board: 11)
  visitor.live_for(80, is_open: is_open, place: place, board: 11)
  expect visitor.doing == :leaving and visitor.outcome == outcome
}

test "nobody is tempted once the stall has closed" {
  var visitor = arrived(Person { ..ada, hunger: 10 })
  visitor.react(:stretch, :clear, 0)
  visitor.live_for(100, is_open: false)
  expect visitor.doing == :leaving and visitor.outcome == :drifted_off
}

test "the hungrier someone is, the sooner they give up" {
  (hunger, patience) = each((10, 160), (3, 300))
  var visitor = in_line(hunger)
  visitor.live_for(patience)
  expect visitor.doing is :queuing
  visitor.live_for(1)
  expect visitor.outcome == :gave_up and visitor.spent() == 0
}

test "a full line or a closed stall turns people away" {
  var early = Visitor(Person { ..ada, is_regular: true }), late = in_line(5)
  early.live_for(100, place: 10)
  late.live_for(1, is_open: false)
  expect early.outcome == :balked and late.doing == :leaving and late.outcome == :shut_out
}

test "someone who has paid outwaits their patience and closing time, but doesn't tip" {
  var visitor = in_line(10)
  visitor.react(:toss, :clear, 0)
  visitor.pay(10, 0)
  visitor.pay(5, 0)
  visitor.live_for(1000, is_open: false)
  visitor.be_served_in_full(1, 0)
  expect visitor.cones == 1 and visitor.spent() == 10 and visitor.outcome == :kept_waiting
}

// Their delight is 120 + 60, which is worth 4.
test "a buyer who was teased tips for what they saw, and more in front of a crowd" {
  (tricks, spectators, tip) = each((1, 0, 4), (1, 14, 6), (0, 14, 0))
  var visitor = in_line(5)
  visitor.react(:toss, :clear, 0)
  visitor.react(:toss, :clear, 0)
  visitor.be_served_in_full(tricks, spectators)
  expect visitor.cones == 1 and visitor.spent() == 10 + tip and visitor.outcome == :delighted
}
