// Fees as people read them.
import locale
import ../../share/fees { Currency, Fee, Money }

pub fn text(fee: Fee) -> Text { amount_text(fee.amount, fee.currency) }

pub fn text_or(fee: Fee?, if_none: Str) -> Text { fee.map(text) else if_none }

// As in "$195.50 + ₩200,000".
pub fn total_text(paid: [Fee]) -> Text {
  totals = fees.totals(paid).map(total => amount_text(total.amount, total.currency))
  if totals.is_empty() { "0" } else { totals.join(" + ") }
}

fn amount_text(amount: Money, currency: Currency) -> Text {
  locale.money(amount, currency.code, decimals: if fees.is_whole(amount) { 0 } else { 2 })
}
