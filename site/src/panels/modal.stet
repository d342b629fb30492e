// A dialog that opens at its top.
import widgets/dialog { Dialog }

// The focus starts on a button at the end, so that Enter presses it, and the browser scrolls there.
pub view Modal(on.close, children: view(), ...dialog) {
  task scroll_to_top {
    await next_draw()
    Window.scroll("modal", 0, 0)
  }

  <Dialog id="modal" on.close={on.close()} ...>children()</Dialog>
}
