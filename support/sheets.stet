// Large scenes that are made of square sheets, at any size.

import vectors { vec3 }
import ./scene { Scene }

// A shrinking sheet falls through one of the same size, whose vertices are the first half.
pub fn thick_landing(side: Int) -> Scene {
  var scene = Scene { gap: 0.024, is_excusing: true }
  scene.add_sheet(side, (x, y) => (vec3(x, y, 0.0) * 0.02, vec3(x, y, 0.0) * 0.02))
  scene.add_shrinking(side, 1.0, -1.0)
  scene
}

pub fn dome_height(x: F64, y: F64) -> F64 { 0.3 - 0.1 * ((x - 0.5).powi(2) + (y - 0.5).powi(2)) }

// A cloth falls on a dome that lies still. Both are the unit square.
pub fn draping(side: Int, gap: F64 = 0.001) -> Scene {
  var scene = Scene { gap }
  scene.add_sheet(side, (column, row) => {
    (x, y) = (column / F64(side), row / F64(side))
    (vec3(x, y, dome_height(x, y)), vec3(x, y, dome_height(x, y)))
  })

  scene.add_sheet(side, (column, row) => {
    (x, y) = ((column + 0.3) / F64(side), (row + 0.7) / F64(side))
    (vec3(x, y, 0.32), vec3(x, y, 0.2))
  })

  scene
}

// A sheet falls through one that lies still, while it drifts along both x and y.
pub fn drifting(drift: F64) -> Scene {
  var scene = Scene { gap: 0.01 }
  scene.add_sheet(50, (x, y) => (vec3(x, y, 0.0), vec3(x, y, 0.0)))
  scene.add_sheet(50, (x, y) => {
    (vec3(x + 0.3, y + 0.6, 1.0), vec3(x + 0.3 + drift, y + 0.6 + drift, -1.0))
  })

  scene
}

// Unit sheets that begin 0.01 above one another, and all end at a height of 0.
pub fn pressed_flat(count: Int, side: Int) -> Scene {
  var scene = Scene { gap: 0.001 }
  for layer in 0..count {
    scene.add_sheet(side, (x, y) => {
      end = vec3(x, y, 0.0) / F64(side)
      (end + vec3(0.0, 0.0, 0.01 * F64(layer)), end)
    })
  }

  scene
}
