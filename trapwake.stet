// A driver that wakes a camera trap in stages, from a two-element heat sensor.

pub module

must not panic

import ./core/camera
import ./core/detector
import ./core/settings
import ./core/tuner

pub type BadBounds = settings.BadBounds
pub type Bounds = settings.Bounds
pub type Level = settings.Level
pub type Settings = settings.Settings
pub type Span = settings.Span

pub type Strength = tuner.Strength
pub type Thresholds = tuner.Thresholds

pub type Direction = detector.Direction
pub type Evidence = detector.Evidence
pub type Reading = detector.Reading

pub type Fate = camera.Fate
pub type Miss = camera.Miss
pub type MissReason = camera.MissReason
pub type Picture = camera.Picture
pub type Shot = camera.Shot
pub type Trigger = camera.Trigger
