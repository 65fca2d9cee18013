// What the person has chosen to look at, and what follows from it.
import ./rules/bridge { Figure }
import ./rules/causes { Cause, Facet, Pick }
import ./rules/period { Period }
import ./rules/records { Record }
import ./shop/story

pub live books = story.write_books()

pub var period = story.best_quarter
pub var figure = Figure.gap
pub var pick: Pick? = none
pub var opened: Record? = none

pub live totals = bridge.build(@books, @period)

live all_causes = causes.behind(@books.records, @figure, @period)

pub live picked_causes: List<Cause> = match @pick {
  some(pick) => @all_causes.filter(cause => pick.matches(cause.record))
  none => @all_causes
}

// A pick narrows the other charts and not its own, so that the next one is still there to click.
pub fn chart(facet: Facet) -> causes.Split {
  causes.split(if @pick?.facet == facet { @all_causes } else { @picked_causes }, facet)
}

pub fn choose_months(months: Period) { @period = months }

// Choosing the figure that's already chosen goes back to the whole gap. The pick goes too, since
// most names have nothing to do with most steps.
pub fn toggle_figure(chosen: Figure) {
  @figure = if @figure == chosen { :gap } else { chosen }
  @pick = none
}

pub fn toggle_pick(chosen: Pick) {
  @pick = if @pick == chosen { none } else { chosen }
}

pub fn open_record(reference: Str) {
  @opened = @books.records.first_where(record => record.reference == reference)
}

pub fn close_record() { @opened = none }
