// Where an offer stands, in each side's words.
import ../../share/negotiation { Summary }
import ../../share/schedule { Schedule }
import ./timeline { Look }

// They're in the order in which they need the translator's attention.
pub table Standing | for_translator: Str | for_editor: Str       | tone: Literal {
  waiting          | "Waiting for you"   | "Awaiting an answer"  | "hue-1"
  ruled_out        | "Ruled out"         | "Month not available" | "danger"
  suggested        | "Month suggested"   | "New month suggested" | "warning"
  accepted         | "Accepted"          | "Accepted"            | "success"
  declined         | "Declined"          | "Declined"            | ""
  withdrawn        | "Withdrawn"         | "Withdrawn"           | ""
  released         | "Released"          | "Released"            | ""
  cancelled        | "Cancelled"         | "Cancelled"           | ""
}

pub table Standing.look(self) -> Look {
  :waiting   => :offered
  :suggested => :suggested
  :accepted  => :promised
  else       => :ruled_out
}

pub fn of(offer: Summary, schedule: Schedule) -> Standing {
  match offer.status {
    :waiting | :suggested(_) if not offer.can_go_ahead(schedule) => :ruled_out
    :waiting => :waiting
    :suggested(_) => :suggested
    :accepted => :accepted
    :declined => :declined
    :withdrawn => :withdrawn
    :released => :released
    :cancelled => :cancelled
  }
}

pub view EditorBadge(standing: Standing) {
  <span class="badge {standing.tone}">{standing.for_editor}</span>
}

pub view TranslatorBadge(standing: Standing) {
  <span class="badge {standing.tone}">{standing.for_translator}</span>
}

pub const outside = "Outside the desk"

// As in "Azalea (Outside the desk)".
pub fn record_name(magazine: Str) -> Text { "{magazine} ({outside})" }
