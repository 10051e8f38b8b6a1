// A bike share feed that folds each station's unsent changes into one queued record.

pub module

import ./core/mirror
import ./core/station
import ./core/wire

pub type Station = station.Station
pub type Mirror = mirror.Mirror
pub type OutOfSequence = mirror.OutOfSequence
pub type Malformed = wire.Malformed
