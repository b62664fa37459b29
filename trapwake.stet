// A driver that wakes a camera trap in stages, from a two-element heat sensor.

pub module

must not panic

import ./core/settings
import ./core/tuner

pub type Level = settings.Level

pub type BadBounds = settings.BadBounds
pub type Bounds = settings.Bounds
pub type Settings = settings.Settings
pub type Thresholds = tuner.Thresholds
