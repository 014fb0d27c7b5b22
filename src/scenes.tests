// Builds small conveyors for tests.
import ./conveyor { Conveyor }
import ./input { read_conveyor }
import ./section { Settings }

pub const usual = Settings { reach: 5, tolerance: 0.3 }

// The belts run at 1 m/s, so that a second is a meter.
pub const two_sensors = "A,0,1 B,10,1"
pub const four_sensors = "A,0,1 B,10,1 C,20,1 D,30,1"

// Each argument has a file's rows, with spaces between them.
pub fn scene(sensors: Str, events: Str, speeds: Str = "") -> Conveyor {
  read_conveyor(
    "sensor,position_m,speed_m_s\n" + sensors.replace(" ", "\n"),
    "sensor,blocked_s,cleared_s\n" + events.replace(" ", "\n"),
    "sensor,time_s,speed_m_s\n" + speeds.replace(" ", "\n"),
  )
}
