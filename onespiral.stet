// Fills a shape with inward rings, and splices them into one unbroken spiral path for each part.

pub module

import ./src/mask

pub type Mask = mask.Mask
pub type WrongPixelCount = mask.WrongPixelCount
