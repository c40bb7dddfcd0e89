// Lays a coarse thermal image over an ordinary photograph.

pub module

import ./src/alignment
import ./src/colors
import ./src/emboss
import ./src/hatch
import ./src/labels
import ./src/raster
import ./src/report
import ./src/ruler
import ./src/schedule
import ./src/style
import ./src/survey

pub type Survey = survey.Survey
pub type NoOverlap = survey.NoOverlap

pub type Style = style.Style
pub type Report = report.Report
pub type Label = labels.Label
pub type BadStyle = style.BadStyle
pub type Palette = colors.Palette
pub type Scale = colors.Scale
pub type Depth = emboss.Depth
pub type Margin = hatch.Margin

pub type ScheduleRequest = schedule.ScheduleRequest
pub type Schedule = schedule.Schedule
pub type Patch = schedule.Patch
pub type Amount = schedule.Amount
pub type SquareMeters = ruler.SquareMeters

pub type Picture = raster.Picture
pub type Grid = raster.Grid
pub type Side = raster.Side
pub type Temperature = raster.Temperature
pub type Color = raster.Color
pub type Point = raster.Point
pub type Rect = raster.Rect
pub type BadImage = raster.BadImage

pub type Rig = alignment.Rig
pub type Lens = alignment.Lens
pub type Millimeters = alignment.Millimeters
pub type Distance = alignment.Distance
pub type Extent = alignment.Extent
pub type Offset = alignment.Offset
pub type BadAngle = alignment.BadAngle
