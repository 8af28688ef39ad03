// A place on a turn is an arrow from its axis. The arrows of faults add up if they're in one place,
// and cancel out if they're scattered.

import math { tau }

pub data Arrow { x: F64 = 0.0, y: F64 = 0.0 }

// Returns the arrow of length 1 that's this many turns round.
pub fn Arrow.at(turns: F64) -> Arrow { Arrow { x: (tau * turns).cos(), y: (tau * turns).sin() } }

pub fn Arrow.plus(self, other: Arrow) -> Arrow { Arrow { x: @x + other.x, y: @y + other.y } }

pub fn Arrow.halved(self) -> Arrow { Arrow { x: @x / 2.0, y: @y / 2.0 } }

// These two multiply the lengths, and add or subtract the angles.
pub fn Arrow.turned_by(self, other: Arrow) -> Arrow {
  Arrow { x: @x * other.x - @y * other.y, y: @y * other.x + @x * other.y }
}

pub fn Arrow.seen_from(self, other: Arrow) -> Arrow { @turned_by(Arrow { ..other, y: -other.y }) }

pub fn Arrow.length_squared(self) -> F64 { @x * @x + @y * @y }

pub fn Arrow.length(self) -> F64 { @length_squared().sqrt() }
