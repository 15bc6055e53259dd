// Things to try, and the keyboard's shortcuts.
import icons { Icon }
import widgets/dialog
import widgets/shortcuts
import ./controls { Order }

var is_open = false
var listener = shortcuts.Listener()

live commands =
  Order.all.map(order => shortcuts.Command { id: order, label: order.label, keys: order.keys })

pub fn press(event: KeyEvent) {
  if @listener.press(event, @commands) is some(order) { controls.obey(order) }
}

pub view Help() {
  <section class="ideas">
    <h2>"Things to try"</h2>
    <ul>
      <li>
        "Pause, and add ice to The Hollow for two seconds with the widest brush. With one half as wide, melt a lake in its middle. Then choose Warm and Play to burst it."
      </li>
      <li>"Bury The Hollow, let it sink, and then choose Warm."</li>
      <li>"Drag B to Farholm, and make enough ice to walk there."</li>
      <li>"The Salt Pan is below the sea. Sink the land to its west, and let the ocean in."</li>
    </ul>
  </section>
  <footer>
    <button class="ghost small" on.click={controls.start_over()}>
      <Icon name={icons.rotate_ccw}/>"Start over"
    </button>
    <button class="ghost small wide-only" on.click={@is_open = true}>
      <Icon name={icons.keyboard}/>"Keys"
    </button>
  </footer>
  if @is_open {
    <dialog.Dialog aria-label="Keys" on.close={@is_open = false}>
      <h2>"Keys"</h2>
      <shortcuts.Sheet commands={@commands}/>
      <p>
        "Tab to the map or a pin, and the arrow keys move the brush or the pin, by less with Shift. Hold Space to use the brush."
      </p>
      <p>"To melt ice with either brush, hold Shift or use the right button."</p>
      <button on.click={@is_open = false}>"Close"</button>
    </dialog.Dialog>
  }
}
