// Gravity for colliding galaxies, by the Barnes-Hut method. This file has what C calls.

import ./src/stars

pub type Stars = stars.Stars
