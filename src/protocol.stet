// What the devices and the coordinator say to each other.

// A gangway's position in the ship's list of them. Each gangway has one device.
pub type Gangway = Size
pub type Person = Text
pub type Direction = boarding | leaving

// Each device numbers its own scans 1, 2, 3 and so on.
pub type ScanNumber = Size where it >= 1

pub data Scan {
  gangway: Gangway,
  number: ScanNumber,
  person: Person,
  direction: Direction,
  clock: Moment,  // what the device's own clock said
}

// How far a device's clock may be from ship's time, in either direction.
pub const clock_tolerance = 5s
