// A poem's records of outside printings, on the translator's desk.
import calls
import icons { Icon }
import locale
import time
import widgets/dialog
import ../../share/months
import ../../share/outside { Details, Line }
import ../../share/wording
import ../../src/desk { DeskPoem, DeskRecord }
import ../../src/records { RecordVersion }
import ./money
import ./record_form { EditRecordDialog, NewRecordDialog }
import ./standing
import ./terms { TermsList }

pub view RecordList(desk_poem: DeskPoem) {
  var is_adding = false

  <section class="stack">
    <header class="row">
      <h2>"Outside printings"</h2>
      <button class="end" on.click={@is_adding = true}>
        <Icon name={icons.plus}/>
        "Record a printing"
      </button>
    </header>
    if desk_poem.records.is_empty() {
      <p class="muted">
        "If a magazine has printed this poem, or has agreed to by mail, record it to hold its months."
      </p>
    }
    for row in desk_poem.records {
      <RecordCard desk_poem={desk_poem} row={row}/>
    }
  </section>
  if @is_adding {
    <NewRecordDialog desk_poem={desk_poem} on.close={@is_adding = false}/>
  }
}

view RecordCard(desk_poem: DeskPoem, row: DeskRecord) {
  live details = row.record.details

  <article class="card record">
    <div class="stack">
      <div class="row">
        <h3><cite>{@details.magazine}</cite></h3>
        if row.record.is_removed {
          <span class="badge">"Removed"</span>
        } else {
          <span class="badge success">{standing.outside}</span>
        }
      </div>
      <TermsList fee={@details.fee} slot={@details.slot} first_label="Promised first"/>
      if not @details.note.is_blank() { <p class="prose note">{@details.note}</p> }
      if not row.record.is_removed {
        <Buttons desk_poem={desk_poem} row={row}/>
      }
    </div>
    <ol class="history" aria-label="History">
      for i, line in reverse row.record.history key i {
        <li>
          <p>{what_changed(line)}</p>
          <small class="muted">{locale.date(time.date(line.at), :long)}</small>
        </li>
      }
    </ol>
  </article>
}

view Buttons(desk_poem: DeskPoem, row: DeskRecord) {
  live details = row.record.details
  live name = "{@details.magazine}, {months.name(@details.slot.month)}"
  live version = RecordVersion {
    poem_id: desk_poem.poem.id,
    id: row.id,
    revision: row.record.revision(),
  }

  live decision = calls.deciding_on(@version)
  var is_editing = false

  <div class="row">
    <button aria-label="Correct {@name}" on.click={@is_editing = true}>"Correct"</button>
    <button
      class="ghost"
      aria-label="Remove {@name}"
      on.click={
        // This is read first, since the month may begin while they're being asked.
        has_begun = row.record.has_begun(desk_poem.poem.schedule.this_month)
        if await confirm_removing(@details.magazine, has_begun) {
          await Server.records.remove(@decision.seen, is_mistaken: has_begun)
        }
      }
    >
      "Remove"
    </button>
  </div>
  if @is_editing {
    <EditRecordDialog
      desk_poem={desk_poem}
      record={row.record}
      version={@version}
      on.close={@is_editing = false}
    />
  }
}

fn confirm_removing(magazine: Str, has_begun: Bool) -> Bool {
  warning = if has_begun {
    "Its month has begun, so the poem may be in print. Remove it only if it was mistaken. "
  } else {
    ""
  }

  await dialog.confirm(
    "Remove the record of {magazine}?",
    detail: "{warning}This frees its months, and can't be undone.",
    accept: if has_begun { "It was mistaken" } else { "Remove it" },
    is_destructive: true,
  )
}

fn what_changed(line: Line) -> Text {
  what = match line.change {
    :recorded(details) => "Recorded {details.magazine} for {wording.describe(details.slot)}."
    :corrected(was, is_now) => "Changed {locale.list(differences(was, is_now))}."
    :removed => "Removed the record."
  }

  if line.is_mistaken { "{what} The translator confirmed that it was mistaken." } else { what }
}

fn differences(was: Details, is_now: Details) -> List<Text> {
  var found = List<Text>()
  (from, to) = (was.slot, is_now.slot)
  if was.magazine != is_now.magazine {
    found.push("the magazine from {was.magazine} to {is_now.magazine}")
  }

  if from.month != to.month {
    found.push("the month from {months.name(from.month)} to {months.name(to.month)}")
  }

  if from.exclusive_months != to.exclusive_months {
    found.push("the exclusive months from {from.exclusive_months} to {to.exclusive_months}")
  }

  if from.is_first != to.is_first {
    found.push(if to.is_first { "“first” from no to yes" } else { "“first” from yes to no" })
  }

  if was.fee != is_now.fee {
    found.push(
      "the fee from {money.text_or(was.fee, "none")} to {money.text_or(is_now.fee, "none")}"
    )
  }

  if was.note != is_now.note { found.push("the note from {noted(was)} to {noted(is_now)}") }
  found
}

fn noted(details: Details) -> Text {
  if details.note.is_empty() { "none" } else { "“{details.note}”" }
}
