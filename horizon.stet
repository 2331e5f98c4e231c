// Clips lines and polygons to the visible half of a globe, in orthographic view.

pub module

import ./globe
import ./view as viewing

pub type Place = globe.Place
pub type Problem = globe.Problem
pub type Point = viewing.Point
pub type Screen = viewing.Screen
pub type View = viewing.View
