// The field that any pressure is entered in.
import json
import ../pressing
import ../rules/pins { Pressure }

// A field would show a Pressure as "70.00". It shows a float as "70", and unlike text, still reads
// one in the person's own digits and decimal mark.
//
// Outside a form, a field never shows the message of a `where`. So site/catalogs/en.json rewords
// Stet's own refusal, which no other field on the page can give.
type Entry = F64 where as_pressure(it) is not none

// An entry is held to the same rules as a figure in a saved review.
fn as_pressure(entry: F64) -> Pressure? { json.try_decode<Pressure>("{entry}") }

fn as_entry(pressure: Pressure) -> Entry { F64(pressure.units) / 100.0 }

pub view PressureField(pressure: Pressure?, on.enter: Pressure?, ...input) {
  live field = pressing.field(pressure.map(as_entry))

  fn record(entry: Entry?) {
    await @field.hold(entry)
    await on.enter(if entry is some(it) { as_pressure(it) } else { none })
  }

  <input inputmode="decimal" value={@field.shown} on.change={await record(value)} .../>
}

test "every pressure is shown as the rest of the page writes it, and reads back as it was" {
  for hundredths in 1..=100_000 {
    pressure = Pressure.units(hundredths)
    expect "{as_entry(pressure)}" == pins.figure(pressure)
    expect as_pressure(as_entry(pressure)) == pressure
  }
}

expect [0.0, -5.0, 0.001, 19.615, 1000.01, 1e30].all(entry => as_pressure(entry) is none)
