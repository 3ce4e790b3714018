// A calendar of months, in which only those that work for a slot's terms can be chosen.
import editing { Draft }
import ../../share/months { Month }
import ../../share/schedule { Schedule }
import ../../share/slots { Slot }
import ../../share/wording

// `slot` gives the terms, and its own month doesn't matter. `costly` months are marked as ones that
// would rule out another offer, and the `current` one can't be chosen again.
pub view MonthPicker(
  legend: Str,
  schedule: Schedule,
  slot: Slot,
  edit chosen: Draft<Month?>,
  costly: List<Month> = [],
  current: Month? = none,
) {
  live coming = schedule.coming_months()
  live years = Set.of(@coming.map(month => months.year(month)))

  <fieldset class="month-picker">
    <legend>{legend}</legend>
    for year in @years {
      <div class="year">
        <b>"{year}"</b>
        <div class="months">
          for number in year * 12..(year + 1) * 12 {
            if Month.of(number) is some(month) and @coming.has(month) {
              reason = if month == current {
                some(Text(wording.own_month))
              } else {
                reason_against(schedule, slot.moved_to(month))
              }
              <MonthChoice
                month={month}
                reason={reason}
                chosen={edit @chosen}
                class.costly={reason is none and costly.has(month)}
                class.book-month={month == schedule.book.month}
              />
            } else {
              <span class="month outside" aria-hidden="true">{months.abbreviation(number)}</span>
            }
          }
        </div>
      </div>
    }
    <ul class="reasons" aria-label="Why some months are unavailable">
      if not costly.is_empty() {
        <li>"Months in amber work, but would rule out another offer."</li>
      }
      for run in closed_runs(schedule, slot) key run.first {
        <li><b>"{months.span_name(run.first, run.last)}: "</b>{run.reason}</li>
      }
    </ul>
  </fieldset>
}

view MonthChoice(month: Month, reason: Text?, edit chosen: Draft<Month?>, ...label) {
  <label class="month" class.closed={reason is not none} data-tip={reason} ...>
    <input
      type="radio"
      aria-label={months.name(month)}
      value={month}
      checked={edit @chosen}
      disabled={reason is not none}
    />
    {months.abbreviation(month)}
  </label>
}

fn reason_against(schedule: Schedule, slot: Slot) -> Text? {
  schedule.obstacle(slot).map(obstacle => wording.explain(obstacle))
}

// Months in a row that are unavailable for the same reason.
data Run { first: Month, last: Month, reason: Text }

fn closed_runs(schedule: Schedule, slot: Slot) -> List<Run> {
  var runs = List<Run>()
  for month in schedule.coming_months() {
    reason = reason_against(schedule, slot.moved_to(month)) else continue
    if runs.last() is some(run) and run.last == month - 1 and run.reason == reason {
      runs[runs.size - 1].last = month
    } else {
      runs.push(Run { first: month, last: month, reason })
    }
  }

  runs
}
