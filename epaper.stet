// Simulates the electronic paper of a pocket console.

pub module

import ./pixel

pub type ImbalanceLimit = pixel.ImbalanceLimit

pub type TicksPerShade = pixel.TicksPerShade

pub type Shade = pixel.Shade
pub type Ink = pixel.Ink
pub type Phase = pixel.Phase
pub type Pixel = pixel.Pixel
