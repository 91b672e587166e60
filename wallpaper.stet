// Exact transforms for the seventeen wallpaper groups, in fractions of the repeating cell.

pub module

// No sum or index can crash an editor, whatever numbers it passes.
must only panic explicitly

import ./cell
import ./fraction
import ./group
import ./page
import ./pattern
import ./plane
import ./point
import ./problem
import ./shape
import ./tile
import ./transform

pub type Cell = cell.Cell
pub type Entry = transform.Entry
pub type Fraction = fraction.Fraction
pub type Group = group.Group
pub type Halves = transform.Halves
pub type Handedness = transform.Handedness
pub type Lattice = group.Lattice
pub type MotifCopy = pattern.MotifCopy
pub type Numerator = point.Numerator
pub type Operation = transform.Operation
pub type PageMatrix = page.PageMatrix
pub type PagePoint = page.PagePoint
pub type Pattern = pattern.Pattern
pub type Point = point.Point
pub type Problem = problem.Problem
pub type RollerFit = pattern.RollerFit
pub type Shape = shape.Shape
pub type Tile = tile.Tile
pub type TilePlace = tile.TilePlace
pub type Transform = transform.Transform

// These are only for claims.
pub type Metric = transform.Metric
pub type Motion = plane.Motion
pub type Region = plane.Region
pub type Spot = plane.Spot
