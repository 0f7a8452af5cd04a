// The files in examples/, for the other tests to start from, and ways to change them.
import json { Json, Tree }
import ./fraction { Percent }
import ./lot { Lot }
import ./prices { Prices, Rupees }
import ./standard { Standard }

// The text of an input file. A change names its field by a path such as `samples[1].rest_mg`, as
// the errors do, and gives its value as JSON text, so that it can be one that no type allows.
// A change that doesn't fit the file panics.
pub data JsonFile { text: Text }

const wheat_json: [u8] = embed "examples/wheat.json"
const lot_json: [u8] = embed "examples/lot.json"
const prices_json: [u8] = embed "examples/prices.json"

pub const wheat_file: JsonFile = JsonFile { text: wheat_json.utf8_lossy() }
pub const lot_file: JsonFile = JsonFile { text: lot_json.utf8_lossy() }
pub const prices_file: JsonFile = JsonFile { text: prices_json.utf8_lossy() }

pub fn wheat() -> Standard { wheat_file.decode<Standard>() }
pub fn example_lot() -> Lot { lot_file.decode<Lot>() }
pub fn example_prices() -> Prices { prices_file.decode<Prices>() }

// The example sheet, with this price for screenings.
pub fn selling_at(price: Rupees?) -> Prices {
  Prices { ..example_prices(), screenings_per_quintal: price }
}

// The example standard, with a cleaner that takes this much of each defect and of the sound grain.
pub fn with_cleaner_taking(percent: Percent) -> Standard {
  var standard = wheat()
  standard.cleaning.sound_loss_percent = percent
  for defect in standard.stages.flat_map(stage => stage.defects) {
    standard.cleaning.removes_percent[Text(defect)] = percent
  }

  standard
}

pub fn JsonFile.of<T: Json>(value: T) -> JsonFile { JsonFile { text: json.encode(value) } }

pub fn JsonFile.decode<T: Json + Owned>(self) -> T { json.decode_strict<T>(@text) }

// Changes a value that the file has.
pub fn JsonFile.set(self, path: Str, value: Str) -> JsonFile {
  @changed(path, (tree, steps) => tree.edit_at(steps, found => found = parse(value)) is not none)
}

// Adds a field that the file doesn't have, at the end of an object that it does.
pub fn JsonFile.add(self, path: Str, value: Str) -> JsonFile {
  @changed(path, (tree, steps) => {
    (parent, name) = (steps[..steps.size - 1], steps[steps.size - 1])
    tree.edit_at(parent, found => found.get(name) is none and found.put(name, parse(value))) == true
  })
}

pub fn JsonFile.remove(self, path: Str) -> JsonFile {
  @changed(path, (tree, steps) => tree.remove_at(steps) is not none)
}

// The result has one value on each line.
fn JsonFile.changed(self, path: Str, change: fn(edit Tree, [Str]) -> Bool) -> JsonFile {
  dotted = path.replace("[", ".").replace("]", "")
  var tree = parse(@text)
  if not change(edit tree, dotted.split('.').list()) { panic("the path doesn't fit the file") }
  JsonFile { text: json.pretty(tree.json()) }
}

fn parse(text: Str) -> Tree {
  Tree.read_json(text) else panic("the test's JSON is malformed")
}

// Returns the example standard and lot, with each of these names changed wherever either uses it.
// A new name goes between the quotes as it is, so it may have JSON's escapes.
pub fn renamed(names: [Str], new_name: fn(Str) -> Text) -> (JsonFile, JsonFile) {
  var standard = copy wheat_file.text, lot = copy lot_file.text
  for name in names {
    (before, after) = ("\"{name}\"", "\"{new_name(name)}\"")
    if not standard.contains(before) and not lot.contains(before) { panic("no file has the name") }
    standard = standard.replace(before, after)
    lot = lot.replace(before, after)
  }

  (JsonFile { text: standard }, JsonFile { text: lot })
}

test "a change reaches just the field that it names" {
  file = JsonFile { text: `{"a": [{"b": 1}, {"b": 1}], "b": 1}` }
  expect json.equals(file.set("a[1].b", "2").text, `{"a": [{"b": 1}, {"b": 2}], "b": 1}`)
  expect json.equals(file.add("a[0].c", "2").text, `{"a": [{"b": 1, "c": 2}, {"b": 1}], "b": 1}`)
  expect json.equals(file.remove("a[0]").text, `{"a": [{"b": 1}], "b": 1}`)
}
