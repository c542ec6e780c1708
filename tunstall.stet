// A Tunstall coder for the classes of ice particle that a weather balloon meets.

pub module

import ./shapes

pub type Shape = shapes.Shape
pub type Frequencies = shapes.Frequencies
