// Small pieces that several screens draw.
import locale
import ../../share/money { Money, currency }

// Whole amounts go without their cents.
pub fn price_text(amount: Money) -> Text {
  locale.money(amount, currency, decimals: if amount.units % 100 == 0 { 0 } else { 2 })
}

pub fn cents_text(amount: Money) -> Text { locale.money(amount, currency) }

pub view PlateTag(plate: Str) { <span class="plate">{plate}</span> }
