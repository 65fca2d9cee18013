// What the person has chosen to look at, and what follows from it.
import router
import ./choice { Choice }
import ./rules/bridge { Figure }
import ./rules/causes { Facet, Pick }
import ./rules/forecast
import ./rules/period { Period }
import ./rules/plan { Delay, Plan }
import ./rules/prospects
import ./rules/records { Record }
import ./shop/story
import ./shop/trading

pub live books = story.write_books()

// The address is the only place where the choice is kept, so Back, a reload and a link all work.
pub live chosen = choice.read(@books.records, name => router.query(name))
pub live period = @dragged else @chosen.period
pub live figure = @chosen.figure
pub live pick = @chosen.pick

// Under a drag, this is the plan that letting go would leave.
pub live plan = @chosen.with_months(@period).plan
pub live is_expecting = @chosen.is_expecting

// The months under a drag. They aren't chosen until it's let go, so Back never stops on them.
// Whatever starts over with new months should follow `chosen`, since a drag can be canceled.
pub var dragged: Period? = none

pub var opened: Record? = none

pub live totals = bridge.build(@books, @period)

// The records behind the chosen figure, largest first.
live all_causes = causes.largest_first(causes.behind(@books.records, @figure, @period))

pub live picked_causes = causes.narrowed(@all_causes, @pick)

pub live known = prospects.after(@books, @period, trading.counter)
pub live routine = trading.routine(@period.end)
pub live ahead = forecast.build(@known, @routine, @plan, @is_expecting)

pub fn chart(facet: Facet) -> causes.Split { causes.chart(@all_causes, facet, @pick) }

pub fn preview_months(months: Period?) { @dragged = months }

pub fn choose_months(months: Period) {
  @dragged = none
  if months != @chosen.period { router.step(@chosen.with_months(months).address()) }
}

// Choosing the figure that's already chosen goes back to the whole gap. The pick goes too, since
// most names have nothing to do with most steps.
pub fn toggle_figure(clicked: Figure) {
  next: Figure = if @figure == clicked { :gap } else { clicked }
  router.step(Choice { ..@chosen, figure: next, pick: none }.address())
}

pub fn toggle_pick(clicked: Pick) {
  next: Pick? = if @pick == clicked { none } else { clicked }
  router.step(Choice { ..@chosen, pick: next }.address())
}

pub fn chase(reference: Str, is_chased: Bool) {
  var next = copy @chosen.plan
  if is_chased { next.chased.add(reference) } else { next.chased.swap_remove(reference) }
  choose_plan(next)
}

pub fn put_off(reference: Str, delay: Delay?) {
  var next = copy @chosen.plan
  if delay is some(one) {
    next.delays[reference] = one
  } else {
    _ = next.delays.swap_remove(reference)
  }

  choose_plan(next)
}

pub fn skip_withdrawal(is_skipped: Bool) {
  choose_plan(Plan { ..@chosen.plan, skips_withdrawal: is_skipped })
}

pub fn clear_plan() { choose_plan(Plan {}) }

fn choose_plan(next: Plan) {
  if next != @chosen.plan { router.step(Choice { ..@chosen, plan: next }.address()) }
}

pub fn expect_money(is_on: Bool) {
  router.step(Choice { ..@chosen, is_expecting: is_on }.address())
}

pub fn open_record(reference: Str) {
  @opened = @books.records.first_where(record => record.reference == reference)
}

pub fn close_record() { @opened = none }
