// Cellular automata for any cell type, on square or hexagonal grids.

pub module

import ./src/neighborhoods

pub type Radius = neighborhoods.Radius

pub type Distance = neighborhoods.Distance

pub type Tiling = neighborhoods.Tiling
pub type Offset = neighborhoods.Offset
pub type Neighborhood = neighborhoods.Neighborhood
