// A small copy of the morning's picture, which floats beside the shop's row that's being tried out,
// since the stage may be far up the page by then.
import browser
import widgets/floating
import ./stage { draw_morning }

const row = ".market .tried"

// In a narrower window, there may be no room on either side of a row.
const roomy_width = 1000

fn animate(canvas: HTMLCanvasElement) {
  loop { draw_morning(canvas, await Window.next_frame()) }
}

pub view Tryout() {
  var side: floating.Side = if Window.size().0 > roomy_width { :right } else { :top }
  var is_row_in_view = true

  // A row keeps the focus when it's scrolled away, and its tryout mustn't be left over the page.
  task watch_row {
    tried = document.query_selector(row) else return
    IntersectionObserver(
      changes => for change in changes { @is_row_in_view = change.is_intersecting }
    ).observe(tried)
  }

  if @is_row_in_view {
    <floating.Panel
      id="tryout"
      anchor={:element(row)}
      placement={floating.Placement { side: @side, align: :center, gap: 8 }}
      popup_class="tryout"
    >
      <canvas
        class.beside={@side == :right}
        role="img"
        aria-label="The tryout"
        on.mount={await animate(element)}
      ></canvas>
    </floating.Panel>
  }
}
