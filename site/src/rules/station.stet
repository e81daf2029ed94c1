// Alder Fen, a made-up gas metering station. Gas comes in at the top left, is filtered and metered
// along the top of the drawing, and is heated and let down in pressure on its way back along the
// bottom.
//
// Saved reviews name fittings by tag, and segments by their line and their place in it. So once a
// fitting, a tee or a line is added, removed or renumbered, they're refused (`Review.fits`).
import ./drawing { Drawing, Fitting, Kind, Line, Stop }
import ./geometry { Area, Point }

pub const title = "Alder Fen metering station"
pub const drawing_number = "AF-PID-001"
pub const width = 1240
pub const height = 850

pub const legend = Area { left: 10, top: 736, right: 370, bottom: 846 }
pub const title_block = Area { left: 900, top: 760, right: 1230, bottom: 840 }

pub const captions: List<(Text, Point)> = [
  ("INLET", Point { x: 160, y: 120 }),
  ("FILTRATION", Point { x: 467, y: 40 }),
  ("METERING", Point { x: 882, y: 40 }),
  ("PREHEAT", Point { x: 985, y: 447 }),
  ("PRESSURE REDUCTION", Point { x: 600, y: 470 }),
  ("OUTLET", Point { x: 70, y: 490 }),
]

pub const alder_fen = Drawing(lines)

fn fitting(kind: Kind, tag: Str, x: Int, y: Int, name: Str) -> Stop {
  :fitting(Fitting { tag, kind, name, at: Point { x, y } })
}

fn tee(x: Int, y: Int) -> Stop { :tee(Point { x, y }) }
fn bend(x: Int, y: Int) -> Stop { :bend(Point { x, y }) }

const lines: List<Line> = [
  Line {
    number: "G-100",
    service: "Station inlet",
    stops: [
      fitting(:tie_in, "TP-100", 55, 190, "From the pipeline"),
      fitting(:insulating_joint, "IJ-101", 115, 190, "Inlet joint"),
      tee(155, 190),
      fitting(:shutdown_valve, "ESD-101", 205, 190, "Inlet shutdown"),
      tee(255, 190),
      fitting(:flange, "FL-101", 292, 190, "Filter skid inlet"),
      tee(330, 190),
    ],
  },
  Line {
    number: "G-101",
    service: "Inlet pressurizing bypass",
    is_bypass: true,
    stops: [
      tee(155, 190),
      bend(155, 270),
      fitting(:closed_valve, "HV-101", 205, 270, "Pressurizing valve"),
      bend(255, 270),
      tee(255, 190),
    ],
  },
  Line {
    number: "G-201",
    service: "Filter A",
    stops: [
      tee(330, 190),
      bend(330, 110),
      fitting(:valve, "HV-201", 372, 110, "Filter A inlet"),
      fitting(:filter, "F-201", 435, 110, "Filter A"),
      tee(480, 110),
      fitting(:valve, "HV-202", 562, 110, "Filter A outlet"),
      bend(604, 110),
      tee(604, 190),
    ],
  },
  Line {
    number: "G-202",
    service: "Filter B",
    stops: [
      tee(330, 190),
      bend(330, 250),
      fitting(:valve, "HV-203", 372, 250, "Filter B inlet"),
      fitting(:filter, "F-202", 435, 250, "Filter B"),
      tee(520, 250),
      fitting(:valve, "HV-204", 562, 250, "Filter B outlet"),
      bend(604, 250),
      tee(604, 190),
    ],
  },
  Line {
    number: "D-203",
    service: "Filter A drain",
    stops: [
      tee(480, 110),
      fitting(:closed_valve, "HV-205", 480, 190, "Filter A drain"),
      tee(480, 365),
    ],
  },
  Line {
    number: "D-204",
    service: "Filter B drain",
    stops: [
      tee(520, 250),
      fitting(:closed_valve, "HV-206", 520, 325, "Filter B drain"),
      bend(520, 365),
      tee(480, 365),
    ],
  },
  Line {
    number: "D-205",
    service: "Drain header",
    stops: [tee(480, 365), fitting(:tank, "TK-201", 390, 365, "Condensate tank")],
  },
  Line {
    number: "G-300",
    service: "Meter inlet header",
    stops: [tee(604, 190), fitting(:flange, "FL-301", 642, 190, "Meter skid inlet"), tee(680, 190)],
  },
  Line {
    number: "G-301",
    service: "Meter run A",
    stops: [
      tee(680, 190),
      bend(680, 110),
      fitting(:valve, "HV-301", 722, 110, "Run A inlet"),
      fitting(:meter, "FT-301", 835, 110, "Ultrasonic meter A"),
      tee(905, 110),
      tee(945, 110),
      fitting(:valve, "HV-302", 1040, 110, "Run A outlet"),
      bend(1085, 110),
      tee(1085, 190),
    ],
  },
  Line {
    number: "G-302",
    service: "Meter run B",
    stops: [
      tee(680, 190),
      bend(680, 270),
      fitting(:valve, "HV-303", 722, 270, "Run B inlet"),
      tee(765, 270),
      fitting(:meter, "FT-302", 835, 270, "Ultrasonic meter B"),
      tee(990, 270),
      fitting(:valve, "HV-304", 1040, 270, "Run B outlet"),
      bend(1085, 270),
      tee(1085, 190),
    ],
  },
  Line {
    number: "G-303",
    service: "Meter proving crossover",
    is_bypass: true,
    stops: [
      tee(905, 110),
      bend(905, 190),
      fitting(:closed_valve, "HV-305", 835, 190, "Crossover valve"),
      bend(765, 190),
      tee(765, 270),
    ],
  },
  Line {
    number: "G-304",
    service: "Metered gas",
    stops: [
      tee(1085, 190),
      tee(1145, 190),
      fitting(:check_valve, "NRV-301", 1145, 400, "Meter skid outlet"),
      bend(1145, 570),
      tee(1105, 570),
    ],
  },
  Line {
    number: "G-305",
    service: "Gas sample line",
    stops: [
      tee(1145, 190),
      fitting(:valve, "HV-308", 1145, 135, "Sample valve"),
      fitting(:analyzer, "AT-301", 1145, 70, "Gas chromatograph"),
    ],
  },
  Line {
    number: "G-400",
    service: "Preheater",
    stops: [
      tee(1105, 570),
      fitting(:valve, "HV-401", 1060, 570, "Heater inlet"),
      fitting(:heater, "E-401", 985, 570, "Gas preheater"),
      fitting(:valve, "HV-402", 910, 570, "Heater outlet"),
      tee(865, 570),
    ],
  },
  Line {
    number: "G-401",
    service: "Heater bypass",
    is_bypass: true,
    stops: [
      tee(1105, 570),
      bend(1105, 490),
      fitting(:control_valve, "TCV-401", 985, 490, "Temperature control"),
      bend(865, 490),
      tee(865, 570),
    ],
  },
  Line {
    number: "G-500",
    service: "Regulator inlet header",
    stops: [
      tee(865, 570),
      fitting(:flange, "FL-501", 827, 570, "Regulator skid inlet"),
      tee(790, 570),
    ],
  },
  Line {
    number: "G-501",
    service: "Regulator stream A",
    stops: [
      tee(790, 570),
      bend(790, 520),
      fitting(:valve, "HV-501", 746, 520, "Stream A inlet"),
      fitting(:shutdown_valve, "SSV-501", 671, 520, "Stream A slam-shut"),
      fitting(:control_valve, "PCV-501", 596, 520, "Stream A regulator"),
      fitting(:valve, "HV-502", 521, 520, "Stream A outlet"),
      bend(477, 520),
      tee(477, 570),
    ],
  },
  Line {
    number: "G-502",
    service: "Regulator stream B",
    stops: [
      tee(790, 570),
      tee(790, 620),
      fitting(:valve, "HV-503", 746, 620, "Stream B inlet"),
      fitting(:shutdown_valve, "SSV-502", 671, 620, "Stream B slam-shut"),
      fitting(:control_valve, "PCV-502", 596, 620, "Stream B regulator"),
      fitting(:valve, "HV-504", 521, 620, "Stream B outlet"),
      tee(477, 620),
      tee(477, 570),
    ],
  },
  Line {
    number: "G-503",
    service: "Regulator bypass",
    is_bypass: true,
    stops: [
      tee(790, 620),
      bend(790, 700),
      fitting(:closed_valve, "HV-505", 671, 700, "Bypass isolation"),
      fitting(:closed_valve, "HV-506", 596, 700, "Bypass throttle"),
      bend(477, 700),
      tee(477, 620),
    ],
  },
  Line {
    number: "G-600",
    service: "Station outlet",
    stops: [
      tee(477, 570),
      fitting(:flange, "FL-601", 438, 570, "Regulator skid outlet"),
      tee(398, 570),
      tee(330, 570),
      tee(260, 570),
      fitting(:shutdown_valve, "ESD-601", 195, 570, "Outlet shutdown"),
      fitting(:insulating_joint, "IJ-601", 122, 570, "Outlet joint"),
      fitting(:tie_in, "TP-600", 55, 570, "To the town main"),
    ],
  },
  Line {
    number: "G-601",
    service: "Outlet relief",
    stops: [
      tee(330, 570),
      fitting(:relief_valve, "PSV-601", 330, 495, "Outlet relief"),
      tee(330, 435),
    ],
  },
  Line {
    number: "O-602",
    service: "Odorant injection",
    stops: [
      fitting(:tank, "TK-601", 105, 680, "Odorant tank"),
      fitting(:valve, "HV-601", 195, 680, "Odorant isolation"),
      bend(260, 680),
      fitting(:check_valve, "NRV-601", 260, 635, "Injection check"),
      tee(260, 570),
    ],
  },
  Line {
    number: "V-701",
    service: "Run A vent",
    stops: [tee(945, 110), fitting(:closed_valve, "HV-306", 945, 195, "Run A vent"), tee(945, 410)],
  },
  Line {
    number: "V-702",
    service: "Run B vent",
    stops: [
      tee(990, 270),
      fitting(:closed_valve, "HV-307", 990, 355, "Run B vent"),
      bend(990, 410),
      tee(945, 410),
    ],
  },
  Line {
    number: "V-700",
    service: "Vent header",
    stops: [
      tee(945, 410),
      fitting(:flange, "FL-701", 760, 410, "Vent header flange"),
      bend(604, 410),
      bend(604, 435),
      tee(330, 435),
      bend(85, 435),
      fitting(:vent, "VS-701", 85, 365, "Vent stack"),
    ],
  },
  Line {
    number: "F-800",
    service: "Boiler fuel gas",
    stops: [
      tee(398, 570),
      fitting(:valve, "HV-801", 398, 680, "Fuel gas isolation"),
      bend(398, 780),
      fitting(:control_valve, "PCV-801", 521, 780, "Fuel gas regulator"),
      fitting(:meter, "FT-801", 746, 780, "Fuel gas meter"),
      bend(850, 780),
      bend(850, 680),
      fitting(:boiler, "B-801", 985, 680, "Hot water boiler"),
    ],
  },
]
