import page

// The size of an element, so that a chart can be drawn in real pixels and keep its text legible.
pub helper measured(selector: Str) {
  pub var width = 600.0
  pub var height = 300.0

  task follow {
    await page.watch_rect(selector, found => {
      box = found else return
      (@width, @height) = (max(box.width, 240.0), max(box.height, 140.0))
    })
  }
}
