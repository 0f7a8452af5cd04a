// The files in examples/, for the other tests to start from.
import json
import ./standard { Standard }

pub const wheat_json: [u8] = embed "../examples/wheat.json"

pub fn wheat() -> Standard { json.decode_strict<Standard>(wheat_json) }
