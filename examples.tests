// The files in examples/, for the other tests to start from.
import json
import ./lot { Lot }
import ./prices { Prices }
import ./standard { Standard }

pub const wheat_json: [u8] = embed "examples/wheat.json"
pub const lot_json: [u8] = embed "examples/lot.json"
pub const prices_json: [u8] = embed "examples/prices.json"

pub fn wheat() -> Standard { json.decode_strict<Standard>(wheat_json) }
pub fn example_lot() -> Lot { json.decode_strict<Lot>(lot_json) }
pub fn example_prices() -> Prices { json.decode_strict<Prices>(prices_json) }

// The example sheet, with this JSON text as its price for screenings.
pub fn with_screenings_at(price: Str) -> List<u8> {
  prices_json.replace(": 3", ": 3, \"screenings_per_quintal\": {price}")
}

// Decodes the text as if it had no field of this name.
pub fn decode_without<T: json.Json + Owned>(text: [u8], field: Str) -> T {
  json.decode_strict<T>(text.replace("\"{field}\":", `"skipped":`), ignores_unknown_names: true)
}
