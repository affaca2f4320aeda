// The morning's shop.
import icons { Icon }
import ../rules/day { cashier_range, ticks_per_second }
import ../rules/kit { Helper }
import ../rules/shop { Item }
import ../rules/sight { Paddle }
import ../rules/tricks { Trick }
import ../state/browsing
import ../state/saves
import ../wording { lira }
import ./tryout { Tryout }

pub view Market() {
  <div class="market">
    <Shelf
      title="Tricks"
      hint="A repeat has half the wow, so variety holds a crowd."
      items={Trick.all.map(trick => Item.trick(trick))}
    />
    <Shelf
      title="Paddles"
      hint="A higher cone shows farther, and over more heads."
      items={Paddle.all.map(paddle => Item.paddle(paddle))}
    />
    <Shelf
      title="Helpers"
      hint="Hire them once, and they stay all season."
      items={Helper.all.map(helper => Item.helper(helper))}
    />
  </div>
  if browsing.tried_out is some(item) { <Tryout key={item.title()}/> }
}

view Shelf(title: Str, hint: Str, items: List<Item>) {
  <section class="panel" aria-label={title} tabindex="-1">
    <div><h2>{title}</h2><small>{hint}</small></div>
    <ul>
      for i, item in items key i { <Ware item={item}/> }
    </ul>
  </section>
}

// A finger may only be scrolling, so it tries out a row by the focus that its tap gives.
view Ware(item: Item) {
  <li
    tabindex="0"
    class.tried={browsing.tried_out == item}
    on.pointerenter={if not event.touch { browsing.pass_over(item) }}
    on.pointermove={if not event.touch { browsing.point_at(item) }}
    on.pointerleave={browsing.point_at(none)}
    on.focusin={browsing.focus_on(item)}
    on.focusout={browsing.lose_focus()}
  >
    <div><b>{item.title()}</b><small>{describe(item)}</small></div>
    if item.is_in(saves.season.kit) {
      <span class="owned"><Icon name={icons.check}/>"Yours"</span>
    } else {
      <button
        aria-label="Buy {item.title()} for {lira(item.price())}"
        disabled={not saves.season.can_buy(item)}
        on.click={saves.buy(item)}
      >
        {lira(item.price())}
      </button>
    }
  </li>
}

fn describe(item: Item) -> Text {
  match item {
    :trick(trick) =>
      "{trick.wow} wow in {(F64(trick.ticks) / ticks_per_second).to_fixed(1)} seconds"
    :paddle(paddle) => "Seen from {(F64(paddle.reach) / 100.0).to_fixed(1)} m away"
    :helper(:tea_seller) => "Customers have 50% more patience"
    :helper(:scooper) => "Scooping is three times as fast"
    :helper(:usher) => "Seats the front rows, so others see"
    :helper(:cashier) =>
      "The next {cashier_range} pay early, which saves time and keeps them in line"
  }
}
