// Small pieces that several screens draw.
import locale
import ../../share/money { Money, currency }
import ../../src/offer { Fate }
import ../../src/sailing { Status }

// Whole amounts go without their cents.
pub fn price_text(amount: Money) -> Text {
  locale.money(amount, currency, decimals: if amount.units % 100 == 0 { 0 } else { 2 })
}

pub fn cents_text(amount: Money) -> Text { locale.money(amount, currency) }

pub view PlateTag(plate: Str) { <span class="plate">{plate}</span> }

pub table fate_label(fate: Fate) -> Str {
  :standing  => "On offer"
  :waits     => "Waits"
  :not_taken => "Not taken"
  :set_aside => "Set aside"
}

pub view FateBadge(fate: Fate) {
  <span
    class="badge"
    class.primary={fate is :standing}
    class.success={fate is :waits}
    class.warning={fate is :set_aside}
  >
    {fate_label(fate)}
  </span>
}

pub table status_label(status: Status) -> Str {
  :open         => "Open"
  :accepted     => "Decided"
  :partly_freed => "Partly freed"
  :called_off   => "Offers called off"
  :lapsed       => "Departed"
}

pub view StatusBadge(status: Status) {
  <span class="badge" class.primary={status is :open} class.success={status is :accepted}>
    {status_label(status)}
  </span>
}

// Draw a plate that's among other words with this. An Arabic or Hebrew letter in it would otherwise
// change places with the digits and plates beside it.
pub view PlateText(plate: Str) { <bdi class="plate-text" dir="ltr">{plate}</bdi> }

// The same, for a tooltip, which can't hold an element. The marks aren't drawn.
pub fn isolated(plate: Str) -> Text {
  if plate.is_ascii() { Text(plate) } else { "\u{2066}{plate}\u{2069}" }
}

// An earlier release could accept a truck twice for one boat, and this names it once.
pub view PlateList(plates: List<Text>) {
  named = plates.group_by(plate => copy plate).keys()

  // Each plate needs its own element, but `locale.list` only joins text. So it joins placeholders,
  // and what's between those is the reader's own commas and "and".
  separators = locale.list(named.map(_ => "#")).split('#').list()

  for i, words in separators key i {
    {words}
    if named.get(i) is some(plate) { <PlateText plate={plate}/> }
  }
}
