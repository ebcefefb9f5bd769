// A box that scrolls sideways, with an arrow at each side that has more.
import browser
import icons { Icon }

pub view Cork(children: view()) {
  var box: HTMLElement? = none
  var has_more_left = false
  var has_more_right = false

  // A width is rounded to a whole pixel, and how far the box has scrolled isn't.
  fn measure(cork: HTMLElement) {
    @has_more_left = cork.scroll_left >= 1.0
    @has_more_right = F64(cork.scroll_width - cork.client_width) - cork.scroll_left >= 1.0
  }

  fn watch(cork: HTMLElement) {
    @box = cork
    cork.on_scroll(_ => measure(cork))
    observer = ResizeObserver(_ => measure(cork))
    observer.observe(cork)
    if cork.first_element_child is some(content) { observer.observe(content) }
  }

  fn scroll(direction: F64) {
    cork = @box else return
    cork.scroll_left += direction * 0.7 * F64(cork.client_width)
    measure(cork)

    // The arrow is about to go, and would take the focus with it.
    is_at_end = if direction < 0.0 { not @has_more_left } else { not @has_more_right }
    if is_at_end { cork.focus(prevent_scroll: true) }
  }

  <div class="cork-frame">
    if @has_more_left {
      <button class="icon more left" aria-label="Scroll the board left" on.click={scroll(-1.0)}>
        <Icon name={icons.arrow_left}/>
      </button>
    }
    <div
      class="cork"
      tabindex="0"
      role="group"
      aria-label="The chain of causes"
      on.mount={watch(element)}
    >
      children()
    </div>
    if @has_more_right {
      <button class="icon more right" aria-label="Scroll the board right" on.click={scroll(1.0)}>
        <Icon name={icons.arrow_right}/>
      </button>
    }
  </div>
}
