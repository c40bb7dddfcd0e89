// Lays a coarse thermal image over an ordinary photograph.

pub module

import ./src/raster

pub type Side = raster.Side

pub type Picture = raster.Picture
pub type Grid = raster.Grid
pub type Temperature = raster.Temperature
pub type Color = raster.Color
pub type Point = raster.Point
pub type BadImage = raster.BadImage
