import ../example
import ./by_hand { Worked }
import ./made_up { toggle }
import ./pins { Rating }
import ./station { alder_fen }

fn all_of(review: Review) -> List<Break> { find(alder_fen, review, review.coloring(alder_fen)) }

fn as_worked(it: Break) -> Worked {
  Worked {
    tag: it.tag,
    high_section: it.high.section,
    low_section: it.low.section,
    high: it.high.pressure,
    pipe: it.risk.pipe,
    limit: it.risk.limit,
    weakest: it.risk.weakest,
    unrated: it.risk.unrated,
    verdict: it.verdict.label,
    devices: it.devices.map(device => (device.tag, device.set_point)),
  }
}

test "the breaks are those that are worked out by hand, with the unprotected first" (seed: u32) {
  review = by_hand.with_many_breaks(seed)
  found = all_of(review)
  expect found.map(as_worked).sorted_by(it => it.tag[..]) == by_hand.breaks(review)
  unprotected = found.count(it => it.verdict == :unprotected)
  expect found[..unprotected].all(it => it.verdict == :unprotected)
}

test "the made-up breaks include each verdict, and each valve and the vent as a device" {
  found =
    List.filled_by(150, seed => u32(seed)).flat_map(it => all_of(by_hand.with_many_breaks(it)))
  expect Set.of(found.map(it => it.verdict)) == Set.of(Verdict.all)
  expect Set.of(found.flat_map(it => it.devices).map(it => it.tag))
    == Set.of(made_up.settable + ["VS-701"])
}

fn name(edit review: Review, seed: Str, operating: Pressure) {
  review.add_section(seed, seed)
  review.change_section(seed, :operating_pressure(operating))
}

fn at(review: Review, tag: Str) -> Break {
  all_of(review).first_where(it => it.tag == tag) else panic("there's a break there")
}

fn closed_example() -> Review {
  var review = copy example.half_done
  toggle(edit review, "HV-506")
  review
}

test "a shutdown valve protects a break at itself or beyond it, but not one before it" {
  var review = closed_example()
  toggle(edit review, "PCV-501")
  tag = each("HV-501", "SSV-501", "HV-502")
  toggle(edit review, tag)
  expect at(review, tag).verdict == if tag == "HV-501" { :unprotected } else { :protected }
}

test "a shutdown valve doesn't protect a break that's past a tee" {
  var review = closed_example()
  review.set_at("ESD-101", 10)
  review.change_section("G-101.1", :operating_pressure(90))
  expect at(review, "FL-101").verdict == :unprotected
}

test "a check valve holds gas back only if it's a boundary, and only against its flow" {
  var review = closed_example()
  name(edit review, "O-602.1", 1)
  expect at(review, "HV-506").risk.pipe.size == 19
  expect at(review, "NRV-601").risk.pipe.map(made_up.id) == ["O-602.1", "O-602.2"]
  toggle(edit review, "NRV-601")
  toggle(edit review, "HV-601")
  expect at(review, "HV-506").risk.pipe.size == 21

  review.change_section("G-101.1", :operating_pressure(90))
  expect at(review, "FL-101").risk.pipe.map(made_up.id).has("G-400.1")
}

test "the vent doesn't protect a break that has a valve in between" {
  var review = closed_example()
  toggle(edit review, "PSV-601")
  toggle(edit review, "FL-701")
  found = at(review, "HV-506")
  expect found.risk.pipe.map(made_up.id).has("V-700.3") and found.verdict == :unprotected
}

test "a fitting may be rated at just the high pressure" {
  var review = closed_example()
  review.rate("ESD-601", Rating { pressure: 70, source: :nameplate })
  expect at(review, "HV-506").verdict == :ratings_missing
  review.rate("ESD-601", Rating { pressure: 69.99, source: :nameplate })
  expect at(review, "HV-506").verdict == :unprotected
}
