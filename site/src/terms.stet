// The terms that an offer and a record both have, as they're shown and as they're entered.
import editing { Draft }
import ../../share/fees { Currency, Fee }
import ../../share/months
import ../../share/slots { Slot }
import ../../share/wording
import ./money

pub view TermsList(fee: Fee?, slot: Slot, month_label: Str = "Publication", first_label: Str) {
  <dl class="terms">
    <div><dt>"Fee"</dt><dd>{money.text_or(fee, "None")}</dd></div>
    <div><dt>{month_label}</dt><dd>{months.name(slot.month)}</dd></div>
    <div>
      <dt>"Exclusive"</dt>
      <dd>
        if slot.exclusive_months == 0 { "No" } else { {wording.exclusive_span(slot)} }
      </dd>
    </div>
    <div>
      <dt>{first_label}</dt>
      <dd>
        if slot.is_first { "Yes" } else { "No" }
      </dd>
    </div>
  </dl>
}

pub view CurrencyField(edit chosen: Draft<Currency>) {
  <div class="field">
    <label>
      "Currency"
      <select value={edit @chosen}>
        for currency in Currency.all { <option value={currency.name}>{currency.label}</option> }
      </select>
    </label>
  </div>
}
