// All that a reload keeps, and the only code that changes it. Every tab shares these saves.
import storage
import ../rules/calendar { Occasion }
import ../rules/day { Day }
import ../rules/evening { Evening }
import ../rules/plan { LineLength, Plan, Price, TrickCount }
import ../rules/season { Season }
import ../rules/shop { Item }
import ./game

// Everyone's first season has the same crowds, so friends can compare their takings.
const first_seed = 3

// The books, the kit and the locals' memories, as of the last purchase or finished day.
live saved_season = storage.slot("season", Season(first_seed), on.outside_change: game.catch_up())

// The tricks and the price for each length of line.
live saved_plan = storage.slot("plan", Plan {})

// The day that has just been played, until the player moves on in any tab.
live saved_evening = storage.slot<Evening?>("evening", none)

// The best takings are saved apart from the season, so that they outlast a damaged one.
live saved_best = storage.slot<Int?>("best", none)

// Whether a lost season has still to be reported, though a new one has been written over it.
live saved_warning = storage.slot("warning", false)

pub live season = @saved_season.value
pub live plan = @saved_plan.value
pub live evening = @saved_evening.value
pub live best = @season.best_after(@saved_best.value)

// Until it's written over, a save that can't be read is its own reminder to warn the player.
live is_season_lost = @saved_season.is_unreadable and @saved_season.found is none
pub live warns_of_loss = @is_season_lost or @saved_warning.value

pub fn set_tricks(length: LineLength, count: TrickCount) {
  @saved_plan.change(it => it.set_tricks(length, count))
}

pub fn set_price(length: LineLength, price: Price) {
  @saved_plan.change(it => it.set_price(length, price))
}

pub fn buy(item: Item) {
  forget_evening()
  @saved_season.change(it => it.buy(item))
}

// Returns false, and keeps nothing of the day, if it doesn't belong to the season that's saved now.
pub fn bank(occasion: Occasion, day: Day, take evening: Evening) -> Bool {
  if not @saved_season.change(it => it.bank(occasion, day)) { return false }
  keep_best(@season)
  @saved_evening.set(evening)
  true
}

pub fn forget_evening() { @saved_evening.set(none) }

pub fn start_season() {
  if @is_season_lost { @saved_warning.set(true) }
  keep_best(@season)
  @saved_season.set(Season(Random.below(1_000_000)))
  @saved_plan.change(it => it.reset_prices())
}

fn keep_best(played: Season) { @saved_best.change(it => it = played.best_after(it)) }

pub fn dismiss_warning() {
  if @is_season_lost { set_damaged_season_aside() }
  @saved_warning.set(false)
}

// The slot does this itself, but not until the new season has something to save.
fn set_damaged_season_aside() {
  // If this tab has slept, another may have saved a season since.
  @saved_season.read_again()
  if not @is_season_lost { return }
  _ = Storage.set(:local, "season.unread", Storage.get(:local, "season"))
  _ = Storage.set(:local, "season", none)
  @saved_season.read_again()
}
