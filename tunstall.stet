// A Tunstall coder for the classes of ice particle that a weather balloon meets.

pub module

import ./dictionary
import ./packing
import ./shapes
import ./tree

pub type Shape = shapes.Shape
pub type Frequencies = shapes.Frequencies
pub type NoFrequencies = tree.NoFrequencies
pub type Dictionary = dictionary.Dictionary
pub type Word = packing.Word
