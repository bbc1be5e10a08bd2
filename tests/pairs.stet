// Lets a test write cells and corners as (x, y).

import uphill { Cell, Corner }

pub fn cells_at(pairs: [(Int, Int)]) -> List<Cell> { pairs.map(((x, y)) => Cell { x, y }) }
pub fn corners_at(pairs: [(Int, Int)]) -> List<Corner> { pairs.map(((x, y)) => Corner { x, y }) }
