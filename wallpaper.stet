// Exact transforms for the seventeen wallpaper groups, in fractions of the repeating cell.

pub module

import ./point
import ./problem

pub type Numerator = point.Numerator

pub type Point = point.Point
pub type Problem = problem.Problem
