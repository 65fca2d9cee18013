// What the person has chosen to look at, and what follows from it.
import ./rules/bridge { Figure }
import ./rules/period { Period }
import ./shop/story

pub live books = story.write_books()

pub var period = story.best_quarter
pub var figure = Figure.gap

pub live totals = bridge.build(@books, @period)

pub fn choose_months(months: Period) { @period = months }

// Choosing the figure that's already chosen goes back to the whole gap.
pub fn toggle_figure(chosen: Figure) {
  @figure = if @figure == chosen { :gap } else { chosen }
}
