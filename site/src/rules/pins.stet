// What the team pins to a fitting.
import json { Json }

// In bar above the atmosphere. No gas station comes near the upper limit, so it catches a figure
// that was typed in kPa. The words that refuse an entry are in site/catalogs/en.json.
pub type Pressure = Decimal(2) where 0 < it <= 1000

// Drops the zeros that a nameplate wouldn't have, as in "19.6" and "100".
pub fn figure(pressure: Pressure) -> Text {
  text = "{pressure}"
  text.strip_suffix(".00") else text.strip_suffix("0") else text
}

pub fn barg(pressure: Pressure) -> Text { "{figure(pressure)} barg" }

expect [barg(100), barg(19.6), barg(0.05)] == ["100 barg", "19.6 barg", "0.05 barg"]

pub table Source | label: Str {
  nameplate      | "Nameplate"
  datasheet      | "Datasheet"
  certificate    | "Test certificate"
  unconfirmed    | "Unconfirmed"
}

pub data Rating { pressure: Pressure, source: Source }
pub Rating is Json

pub table Severity | label: Str {
  high             | "High"
  medium           | "Medium"
  low              | "Low"
}

pub data Concern {
  key id: Text,
  tag: Text,
  text: Text = "",
  severity: Severity = :medium,
  owner: Text = "",
  is_closed: Bool = false,
}

pub Concern is Json

// The parts of a concern that someone has changed. The rest may have changed elsewhere meanwhile.
pub data Amendment {
  text: Text? = none,
  severity: Severity? = none,
  owner: Text? = none,
  is_closed: Bool? = none,
}

pub fn Concern.amended(self, amendment: Amendment) -> Concern {
  Concern {
    ..self,
    text: amendment.text else @text,
    severity: amendment.severity else @severity,
    owner: amendment.owner else @owner,
    is_closed: amendment.is_closed else @is_closed,
  }
}

// Open concerns come first, and the gravest of those before the rest.
pub spec fn is_more_urgent(a: Concern, b: Concern) -> Bool {
  if a.is_closed != b.is_closed { return b.is_closed }
  a.severity != b.severity and (a.severity == :high or b.severity == :low)
}

pub fn by_urgency(concerns: [Concern]) -> List<Concern> {
  claim is_permutation(result, concerns)
  claim every i in 1..result.size { not is_more_urgent(result[i], result[i - 1]) }

  concerns.sorted_by(concern => (concern.is_closed, Int(concern.severity)))
}
