// Finds thick and thin places in running yarn, classifies them, and points to worn rollers.
// Lengths are in micrometers. A thickness is in the sensor's own unit, in which 0 means no yarn.

pub module

// A panic would end the program that holds the sensor connection.
must not panic

import ./src/faults { Gatherer, Piece }
import ./src/normal { Normal }

pub type Length = normal.Length
pub type Kind = faults.Kind
pub type Fault = faults.Fault

pub data Settings {
  // The thickness that the lot should have. It serves as the normal for the first stretch.
  nominal_thickness: u32,
  // The normal is measured again after each stretch of this length.
  stretch_um: Int,
  // Deviations of one kind are one fault if no more than this lies between them.
  join_um: Int,
  thick_percent: Int,
  thin_percent: Int,
}

// Why the settings were refused.
pub type BadSettings = nominal_is_zero | stretch_not_positive | join_is_negative

// A reading's length traveled was less than an earlier one's.
pub data WentBackward { furthest_um: Int }

// One lot of yarn, as it runs through one sensor.
pub type Lot { length_um: Length = 0, normal: Normal, thick: Gatherer, thin: Gatherer }
  claim @thick.is_before(@length_um) and @thin.is_before(@length_um)

// Begins a lot.
export fn Lot.new(settings: Settings) -> Lot fails BadSettings {
  if settings.nominal_thickness == 0 { fail :nominal_is_zero }
  if settings.stretch_um <= 0 { fail :stretch_not_positive }
  if settings.join_um < 0 { fail :join_is_negative }

  Lot {
    normal: Normal.new(settings.nominal_thickness, settings.stretch_um),
    thick: Gatherer.new(:thick, settings.thick_percent, settings.join_um),
    thin: Gatherer.new(:thin, settings.thin_percent, settings.join_um),
  }
}

// Takes one reading, and returns the faults that it finishes. `traveled_um` is the total since the
// lot began, and the thickness stands for all the yarn that has passed since the last reading.
export fn Lot.push(edit self, traveled_um: Int, thickness: u32) -> List<Fault> fails WentBackward {
  claim fails == (traveled_um < old @length_um)
  claim @length_um == max(old @length_um, traveled_um)

  // **Stopped yarn.** Unless the yarn has moved on, a reading changes nothing at all.
  claim if traveled_um <= old @length_um { identical(self, old self) }
  claim if traveled_um == old @length_um { succeeds and result.is_empty() }

  if traveled_um < @length_um { fail WentBackward { furthest_um: @length_um } }
  if traveled_um == @length_um { return [] }

  deviation = @normal.deviation(thickness)
  piece = Piece { start_um: @length_um, end_um: traveled_um, deviation }
  @normal.follow(thickness, traveled_um - @length_um)
  @length_um = traveled_um
  thick = @thick.step(piece)
  thin = @thin.step(piece)
  @record(thick, thin)
}

// Ends any faults that are still open, and returns them. Call it when the yarn runs out.
export fn Lot.finish(edit self) -> List<Fault> {
  claim @thick.open is none and @thin.open is none

  thick = @thick.close()
  thin = @thin.close()
  @record(thick, thin)
}

fn Lot.record(self, thick: Fault?, thin: Fault?) -> List<Fault> {
  var finished = List<Fault>()
  if thick is some(fault) { finished.push(fault) }
  if thin is some(fault) { finished.push(fault) }
  finished
}
