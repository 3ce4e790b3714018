// A table of offers to sort, search and filter, for either side.
import fields
import messages
import extra/data_table { DataTable }
import ../../share/fees { Fee }
import ../../share/months
import ../../share/negotiation { Summary }
import ../../src/catalog { PoemCard }
import ./disabled_editors { DisabledBadge }
import ./money
import ./standing { Standing }

// `price` is what the fee sorts by. `editor_id` is blank on an editor's own screen.
pub data OfferRow {
  poem_id: Text,
  editor_id: Text,
  poem: Text,
  magazine: Text,
  fee: Fee,
  price: messages.Money,
  month: Int,
  exclusive_months: Int,
  first: Text,
  stands: Standing,
  status: Text,
}

pub OfferRow is fields.Fields

pub fn OfferRow.new(poem: PoemCard, offer: Summary, editor_id: Str = "") -> OfferRow {
  (fee, slot, stands) = (offer.fee, offer.slot, standing.of(offer, poem.schedule))
  OfferRow {
    poem_id: poem.id,
    editor_id,
    poem: poem.title,
    magazine: offer.magazine,
    fee,
    price: messages.Money.of(fee.amount, fee.currency.code),
    month: slot.month,
    exclusive_months: slot.exclusive_months,
    first: if slot.is_first { "Yes" } else { "No" },
    stands,
    status: if editor_id.is_empty() { stands.for_editor } else { stands.for_translator },
  }
}

fn OfferRow.link(self) -> Href {
  if @editor_id.is_empty() { "/poems/{@poem_id}" } else { "/desk/{@poem_id}?editor={@editor_id}" }
}

pub view OfferTable(rows: List<OfferRow>, empty: Str) {
  live columns = [
    data_table.column("poem", "Poem", cell_class: "wrap"),
    data_table.column("magazine", "Magazine", filter: true, cell_class: "wrap"),
    data_table.column("status", "Status", filter: true),
    data_table.column("first", "Must be first", searchable: false),
    data_table.column("month", "Publication", searchable: false),
    data_table.column("exclusive_months", "Exclusive months", searchable: false),
    data_table.column("price", "Fee", numeric: true),
  ]
  live table =
    data_table.table(rows, row => "{row.poem_id} {row.editor_id}", @columns, default_sort: "month")
  live agreed = @table.matching_rows().filter(row => row.stands is :accepted)

  <DataTable table={@table} label="Offers" empty={empty}>
    view cell(row, field) {
      match field {
        "poem" => <a class="row-link poem-title" href={row.link()}>{row.poem}</a>
        "status" => {
          <span class="badge {row.stands.tone}">{row.status}</span>
          if disabled_editors.has(row.editor_id) { " " <DisabledBadge/> }
        }
        "month" => "{months.short_name(row.month)}"
        "price" => "{money.text(row.fee)}"
        else => "{@table.cell_text(row, field)}"
      }
    }
  </DataTable>
  if not @agreed.is_empty() {
    <p class="agreed">
      "Fees agreed in these offers: "
      <strong>{money.total_text(@agreed.map(row => row.fee))}</strong>
    </p>
  }
}
