// Returns how many ticks a turn took, and how many times the cone was snatched.
fn serve(has_prepaid: Bool, kit: Kit, wanted_at: fn(Int) -> TrickCount) -> (Int, Int) {
  var service = Service(has_prepaid, kit), ticks = 0, snatches = 0
  loop {
    ticks += 1
    match service.advance(kit, wanted_at(ticks), :snatch) {
      :busy => continue
      :snatched(_) => snatches += 1
      :handed_over => return (ticks, snatches)
    }
  }
}

test "each trick makes the turn longer" (wanted: TrickCount) {
  expect serve(false, Kit {}, _ => wanted) == (8 + 12 + 14 * wanted + 5, Int(wanted))
}

test "paying ahead and a scooper both save time" {
  expect serve(true, Kit {}, _ => 0) == (17, 0)
  expect serve(true, Kit { helpers: [:scooper] }, _ => 0) == (9, 0)
}

test "a trick that has begun is finished, even if the plan drops to nothing" {
  expect serve(false, Kit {}, tick => if tick < 36 { 6 } else { 0 }) == (53, 2)
}
