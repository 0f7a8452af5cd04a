// Puts odd characters in the names of the example's standard and lot, and reads the report.
import json
import ./examples { JsonFile, renamed }
import ./lot { Lot }
import ./report { report }
import ./standard { Standard }

type Kind = direction_mark | unsafe_to_print | blank | letter

table Character  | code: Str | kind: Kind {
  left_to_right  | "200e"    | :direction_mark
  right_to_left  | "200f"    | :direction_mark
  arabic_letter  | "061c"    | :direction_mark
  line_break     | "000a"    | :unsafe_to_print
  escape         | "001b"    | :unsafe_to_print
  line_separator | "2028"    | :unsafe_to_print
  embedding      | "202b"    | :unsafe_to_print
  override       | "202e"    | :unsafe_to_print
  isolate        | "2067"    | :unsafe_to_print
  space          | "0020"    | :blank
  no_break_space | "00a0"    | :blank
  zero_width     | "200b"    | :blank
  alef           | "0627"    | :letter
}

type NeverPrinted = Character where it.kind is :direction_mark | :unsafe_to_print
type Safe = Character where it.kind is not :unsafe_to_print
type FewNeverPrinted = List<NeverPrinted> where it.size <= 4
type FewSafe = List<Safe> where it.size <= 4

fn Character.escaped(self) -> Text { `\u` + @code }

fn report_of(files: (JsonFile, JsonFile)) -> Text {
  report(files.0.decode<Standard>(), files.1.decode<Lot>())
}

// The example's report, with this JSON text put inside names of each kind, wherever they're used.
fn report_with_in_names(inserted: Str) -> Text {
  names = [
    "WH-0117, Asha Devi",
    "Example wheat standard",
    "Grade I",
    "Grade II",
    "Grade III",
    "whole lot",
    "whole kernels",
    "stones",
  ]

  report_of(renamed(names, name => "{name[..3]}{inserted}{name[3..]}"))
}

test "every line leaves out a name's direction marks, and replaces what's unsafe" (
  characters: FewNeverPrinted,
) {
  written = characters.map(character => character.escaped()).join("")
  shown = `\ufffd`.repeat(characters.count(character => character.kind is :unsafe_to_print))
  expect report_with_in_names(written) == report_with_in_names(shown)
}

test "a name of any kind is accepted just when the report would show something of it" (
  characters: FewSafe,
) {
  name: Str = each(
    "WH-0117, Asha Devi",
    "Example wheat standard",
    "Grade III",
    "whole lot",
    "chaff",
    "total defects",
  )
  written = characters.map(character => character.escaped()).join("")
  printed = report_of(renamed([name], _ => written)) catch json.Error(error) {
    expect error.reason == "can't be blank" and not characters.has(:alef)
    return
  }

  expect printed.contains("\u{627}")
}
