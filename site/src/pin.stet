import ./rules/grid { Spot }

// Fixes some markup to a square of the ice.
pub view Pin(spot: Spot, children: view()) {
  at = grid.center(spot)

  <div
    style.left="{100.0 * at.x / F64(grid.columns)}%"
    style.top="{100.0 * at.y / F64(grid.rows)}%"
  >
    children()
  </div>
}
