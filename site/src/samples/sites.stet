// The simulated dives. The places are real, and the measurements and notes are invented.
import ../rules/band { Band }
import ./simulator { Knot, Order, Plan }

pub table Site   | title: Str {
  japan_trench   | "Japan Trench"
  okinawa_trough | "Okinawa Trough"
  sagami_bay     | "Sagami Bay"
}

// The dive that the page opens with.
pub const first = Site.japan_trench

// The depths that are worth a first look, and a band among them to select.
pub table Site.first_look(self) -> (Band, Band) {
  :japan_trench   => (Band { top: 370, bottom: 660 }, Band { top: 476, bottom: 503 })
  :okinawa_trough => (Band { top: 1150, bottom: 1540 }, Band { top: 1296, bottom: 1352 })
  :sagami_bay     => (Band { top: 380, bottom: 860 }, Band { top: 700, bottom: 764 })
}

pub fn Site.plan(self) -> Plan {
  match self {
    :japan_trench => Plan {
      ocean: trench_water,
      orders: trench_dive,
      start_hour: 9,
      lag: 6.0,
      seed: 65,
    }
    :okinawa_trough => Plan {
      ocean: trough_water,
      orders: trough_dive,
      start_hour: 10,
      lag: 11.5,
      seed: 7,
    }
    :sagami_bay => Plan { ocean: bay_water, orders: bay_dive, start_hour: 8, lag: 3.5, seed: 20 }
  }
}

fn point(depth: F64, temperature: F64, salinity: F64) -> List<Knot> {
  [Knot { depth, temperature, salinity }]
}

fn layer(top: F64, bottom: F64, temperature: F64, salinity: F64) -> List<Knot> {
  point(top, temperature, salinity) + point(bottom, temperature, salinity)
}

// Warm, salty water lies over cold, fresh water, and they meet in a staircase.
const trench_water: List<Knot> = layer(0.0, 48.0, 21.4, 34.52)
  + layer(56.0, 74.0, 20.1, 34.63)
  + layer(135.0, 232.0, 17.2, 34.76)
  + point(310.0, 14.4, 34.59)
  + point(387.0, 11.9, 34.45)
  + layer(392.0, 424.0, 11.2, 34.4)
  + layer(429.0, 471.0, 10.35, 34.325)
  + layer(475.0, 503.0, 9.7, 34.262)
  + layer(509.0, 561.0, 8.65, 34.178)
  + layer(565.0, 590.0, 8.1, 34.135)
  + layer(595.0, 634.0, 7.3, 34.082)
  + point(640.0, 6.7, 34.05)
  + point(760.0, 5.0, 34.02)
  + point(900.0, 4.0, 34.17)
  + point(1100.0, 3.25, 34.33)
  + point(1500.0, 2.5, 34.49)
  + point(2000.0, 1.98, 34.59)
  + point(2800.0, 1.62, 34.655)
  + point(4000.0, 1.46, 34.68)
  + point(6039.0, 1.7, 34.694)
  + layer(6045.0, 6400.0, 1.62, 34.702)

const trench_dive: List<Order> = [
  :note("Vents open. Leaving the surface."),
  :hover(1.0),
  :transit(180.0),
  :note("Holding to check trim and the underwater telephone."),
  :hover(6.0),
  :transit(492.0),
  :note("Something long just drifted past the port."),
  :transit(530.0),
  :manoeuvre(488.0),
  :note("Back up for it: a siphonophore, 4 m long."),
  :hover(9.0),
  :manoeuvre(455.0),
  :note("Lost it in the marine snow. Carrying on down."),
  :transit(2400.0),
  :note("Water bottle 1 closed."),
  :hover(7.0),
  :transit(4700.0),
  :note("Cabin is cold. Jackets on, and lunch."),
  :transit(6080.0),
  :note("Descent weights dropped. Trimming to neutral."),
  :hover(4.0),
  :manoeuvre(6210.0),
  :note("On the bottom. Soft grey mud, visibility eight metres."),
  :hover(18.0),
  :survey(6262.0),
  :note("A fissure, with white bacterial mat along its lip. Two push cores."),
  :hover(25.0),
  :survey(6150.0),
  :note("Clam colony on the terrace. Marker set."),
  :hover(20.0),
  :survey(6105.0),
  :hover(6.0),
  :note("Ascent weights dropped. Leaving the bottom."),
  :transit(3100.0),
  :note("Holding while the ship moves clear."),
  :hover(8.0),
  :transit(494.0),
  :note("Water bottle 2 closed, in the same layer."),
  :hover(3.0),
  :transit(1.0),
  :note("Surfaced. Swimmers in the water."),
  :hover(1.0),
]

// A vent's plume has spread out in warm sheets above the floor of the trough.
const trough_water: List<Knot> = layer(0.0, 62.0, 27.8, 34.45)
  + point(90.0, 24.9, 34.72)
  + point(180.0, 20.3, 34.86)
  + point(400.0, 12.8, 34.44)
  + point(600.0, 7.6, 34.29)
  + point(850.0, 5.0, 34.37)
  + point(1190.0, 3.98, 34.42)
  + layer(1198.0, 1244.0, 4.12, 34.428)
  + layer(1251.0, 1290.0, 3.93, 34.441)
  + layer(1296.0, 1352.0, 4.28, 34.447)
  + layer(1361.0, 1408.0, 3.86, 34.462)
  + layer(1416.0, 1600.0, 3.74, 34.474)

const trough_dive: List<Order> = [
  :note("Leaving the surface. Calm sea."),
  :hover(1.0),
  :transit(1325.0),
  :note("Cloudy water, and it's getting warmer. This is the plume."),
  :hover(5.0),
  :manoeuvre(1270.0),
  :note("Clear again above it. Going back through."),
  :transit(1500.0),
  :note("On the bottom. Pumice and sulphide rubble."),
  :hover(15.0),
  :survey(1524.0),
  :note("Squat lobsters in their thousands. Suction sampler running."),
  :hover(30.0),
  :survey(1462.0),
  :note("Top of the chimney. Fluid sample taken."),
  :hover(25.0),
  :survey(1490.0),
  :hover(12.0),
  :note("Leaving the bottom."),
  :transit(1330.0),
  :note("Two bottles closed in the plume."),
  :hover(6.0),
  :transit(1.0),
  :note("Surfaced."),
  :hover(1.0),
]

const bay_water: List<Knot> = layer(0.0, 85.0, 15.6, 34.6)
  + point(95.0, 14.5, 34.55)
  + point(250.0, 10.2, 34.36)
  + point(412.0, 7.1, 34.27)
  + layer(418.0, 462.0, 6.7, 34.25)
  + layer(468.0, 505.0, 6.15, 34.268)
  + point(512.0, 5.8, 34.28)
  + point(694.0, 4.55, 34.33)
  + layer(700.0, 764.0, 4.25, 34.35)
  + point(771.0, 4.0, 34.365)
  + point(1120.0, 2.98, 34.44)
  + layer(1130.0, 1300.0, 2.85, 34.456)

// The logger fails on both legs, and neither of them measures the water from about 590 to 630 m.
const bay_dive: List<Order> = [
  :note("Leaving the surface, with Fuji in sight."),
  :hover(1.0),
  :transit(555.0),
  :logger(false),
  :manoeuvre(600.0),
  :note("The logger has stopped. Restarting it."),
  :hover(4.0),
  :manoeuvre(632.0),
  :logger(true),
  :transit(738.0),
  :note("A big red jelly. Stopping to film."),
  :hover(8.0),
  :transit(1190.0),
  :note("On the bottom, at the foot of the scarp."),
  :hover(20.0),
  :survey(1160.0),
  :note("Cold seep, with clams and tube worms."),
  :hover(35.0),
  :survey(1135.0),
  :note("Leaving the bottom."),
  :transit(668.0),
  :logger(false),
  :note("The logger is down again."),
  :manoeuvre(586.0),
  :logger(true),
  :transit(1.0),
  :note("Surfaced."),
  :hover(1.0),
]
