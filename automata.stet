// Cellular automata for any cell type, on square or hexagonal grids.

pub module

import ./src/layouts
import ./src/neighborhoods

pub type Tiling = neighborhoods.Tiling
pub type Distance = neighborhoods.Distance
pub type Offset = neighborhoods.Offset
pub type Radius = neighborhoods.Radius
pub type Neighborhood = neighborhoods.Neighborhood
pub type Side = layouts.Side
pub type Source<Cell> = layouts.Source<Cell>
pub type Edge<Cell> = layouts.Edge<Cell>
pub type Layout<Cell: Owned + Copy> = layouts.Layout<Cell>
