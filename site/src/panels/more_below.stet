import icons { Icon }
import page

const box = ".rows"
const list = ".rows table"

// This goes just after a tab's table. The table's box may end between two rows, and have no scroll
// bar, so that the list would look complete.
pub view MoreBelow() {
  var is_cut_short = false

  fn measure() {
    @is_cut_short = page.rect(box) is some(shown)
      and page.rect(list) is some(all)
      and all.y + all.height > shown.y + shown.height + 1.0
  }

  task follow_box { await page.watch_rect(box, _ => measure()) }
  task follow_list { await page.watch_rect(list, _ => measure()) }

  <div class="more-below" aria-hidden="true">
    if @is_cut_short {
      <span><Icon name={icons.chevrons_down}/>"Scroll for more"</span>
    }
  </div>
}
