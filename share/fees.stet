// What a magazine pays. Currencies are never converted.
import calls

pub table Currency | code: Str | label: Str {
  usd              | "USD"     | "US dollars"
  gbp              | "GBP"     | "Pounds"
  eur              | "EUR"     | "Euros"
  krw              | "KRW"     | "Won"
  cad              | "CAD"     | "Canadian dollars"
  aud              | "AUD"     | "Australian dollars"
}

pub type Money = Decimal(2)
pub type Amount = Money where 0 <= it <= 100_000_000, "Enter a fee from 0 to 100,000,000."

pub data Fee { amount: Amount, currency: Currency }

pub data Total { amount: Money, currency: Currency }

pub fn is_whole(amount: Money) -> Bool { amount.units % 100 == 0 }

// Refuses a fraction of a won, at the form's field for the amount.
pub fn from_form(amount: Amount, currency: Currency) -> Fee {
  if currency is :krw and not is_whole(amount) {
    fail calls.invalid("Enter a whole number of won.", field: "amount")
  }

  Fee { amount, currency }
}

// Gives a total for each currency in which anything is paid.
pub fn totals(fees: [Fee]) -> List<Total> {
  Currency.all
    .map(currency => Total {
      amount: fees.filter(fee => fee.currency == currency).sum(fee => fee.amount),
      currency,
    })
    .filter(total => total.amount > 0)
}

test "each currency is added up by itself" {
  paid = [
    Fee { amount: 200_000, currency: :krw },
    Fee { amount: 75.50, currency: :usd },
    Fee { amount: 0, currency: :gbp },
    Fee { amount: 120, currency: :usd },
  ]

  expect totals(paid)
    == [Total { amount: 195.50, currency: :usd }, Total { amount: 200_000, currency: :krw }]
}
