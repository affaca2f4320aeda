import icons { Icon }
import widgets/dialog
import widgets/toasts
import widgets/tooltips
import ./keys
import ./presses
import ./rules/calendar { Occasion }
import ./state/game
import ./state/saves
import ./views/guests { Guests }
import ./views/guide { Guide }
import ./views/market { Market }
import ./views/orders { Orders }
import ./views/report { Report }
import ./views/stage { Stage }
import ./views/standing { Ledger, Standing }
import ./views/timeline { Timeline }
import ./views/transport { Transport }
import ./wording { lira }

// Nothing starts a new season until the player has agreed to lose the old one.
claim before saves.start_season() { dialog.confirm returned true }

view Page() {
  <div class="page light" on.mount={presses.drop_repeats()} on.keydown={keys.press(event)}>
    <Masthead/>
    if saves.warns_of_loss { <LossWarning/> }
    <main>
      <div>
        <Stage/>
        if not game.is_morning { <Transport/> }
        if game.phase is :evening(film) { <Timeline film={film}/> }
      </div>
      match game.phase {
        :morning => <Morning/>
        :daytime(_) => {
          <aside><Orders/></aside>
          <Guide/>
        }
        :evening(film) => {
          <aside><Report day={film.day} closing_plan={film.plans[film.last_tick()]}/></aside>
          <Guests day={film.day}/>
        }
      }
    </main>
    <toasts.ToastList/>
    <tooltips.Tooltips/>
    <dialog.ConfirmDialog/>
  </div>
}

view Morning() {
  <aside>
    if not game.is_finished { <Orders/> }
    <Standing/>
  </aside>
  <div>
    if not game.is_finished { <Market/> }
    if not saves.season.ledger.is_empty() { <Ledger/> }
  </div>
}

view Masthead() {
  <header class="masthead">
    <h1><Icon name={icons.ice_cream_cone}/>"The Empty Cone"</h1>
    <p class="motto">"Sell ice cream by snatching it back."</p>
    <p>"Day {Int(game.occasion) + 1} of {Occasion.all.size}"</p>
    <p class="purse"><Icon name={icons.coins}/>"{lira(saves.season.purse())} to spend"</p>
  </header>
}

view LossWarning() {
  <div class="alert warning loss" role="alert">
    <span>"Your saved season couldn't be read, so this is a new one."</span>
    <button class="small" on.click={saves.dismiss_warning()}>"Dismiss"</button>
  </div>
}
