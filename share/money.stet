// The currency that every price is in. To use another, change both constants.
pub const currency = "EUR"
pub const currency_sign = "€"

pub type Money = Decimal(2)
