// A bike share feed that folds each station's unsent changes into one queued record.

pub module

import ./core/station

pub type Station = station.Station
