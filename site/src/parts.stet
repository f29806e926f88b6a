// Small pieces that several screens draw.
import locale
import ../../share/money { Money, currency }
import ../../src/offer { Fate }
import ../../src/sailing { Status }

// Whole amounts go without their cents.
pub fn price_text(amount: Money) -> Text {
  locale.money(amount, currency, decimals: if amount.units % 100 == 0 { 0 } else { 2 })
}

pub fn cents_text(amount: Money) -> Text { locale.money(amount, currency) }

pub view PlateTag(plate: Str) { <span class="plate">{plate}</span> }

pub view FateBadge(fate: Fate) {
  match fate {
    :standing => <span class="badge primary">"On offer"</span>
    :waits => <span class="badge success">"Waits"</span>
    :not_taken => <span class="badge">"Not taken"</span>
    :set_aside => <span class="badge warning">"Set aside"</span>
  }
}

pub view StatusBadge(status: Status) {
  match status {
    :open => <span class="badge primary">"Open"</span>
    :accepted => <span class="badge success">"Set accepted"</span>
    :called_off => <span class="badge">"Offers called off"</span>
    :lapsed => <span class="badge">"Departed"</span>
  }
}
