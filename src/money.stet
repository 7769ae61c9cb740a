// Every amount is in one currency, and is exact.

pub type Money = Decimal(2)

pub fn money_text(amount: Money) -> Text { amount.text().with_commas() }
