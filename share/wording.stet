// Wording that the server and the page have to agree on.

pub fn route(origin: Str, destination: Str) -> Text { "{origin} → {destination}" }
