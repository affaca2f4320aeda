import icons { Icon }
import widgets/toasts
import ./game
import ./rules/calendar { Occasion }
import ./views/guests { Guests }
import ./views/market { Market }
import ./views/orders { Orders }
import ./views/report { Report }
import ./views/stage { Stage }
import ./views/timeline { Timeline }
import ./views/transport { Transport }
import ./wording { lira }

view Page() {
  <div class="page light">
    <Masthead/>
    <main>
      <div class="show">
        <Stage/>
        if game.phase != :morning { <Transport/> }
        if game.phase == :evening and game.film is some(film) { <Timeline film={film}/> }
      </div>
      <aside>
        if game.phase == :evening and game.film is some(film) {
          <Report day={film.day}/>
        } else {
          <Orders/>
        }
      </aside>
      <div>
        if game.phase == :morning { <Market/> }
        if game.phase == :evening and game.film is some(film) { <Guests day={film.day}/> }
      </div>
    </main>
    <toasts.ToastList/>
  </div>
}

view Masthead() {
  <header class="masthead">
    <h1><Icon name={icons.ice_cream_cone}/>"The Empty Cone"</h1>
    <p class="date">"Day {Int(game.occasion) + 1} of {Occasion.all.size}"</p>
    <p class="purse"><Icon name={icons.coins}/>"{lira(game.season.purse())} to spend"</p>
  </header>
}
