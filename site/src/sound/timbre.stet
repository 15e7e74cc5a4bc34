// What shoes and floors sound like. These tables say how loud, how high and how long a sound rings,
// and have no say in when it starts.
import ../setting { Floor, Shoes }

// One ingredient of a strike. `bend` is as in Track.ring.
pub data Tone { pitch: F64, decay: F64, level: F64, bend: F64 = 0.0 }

pub data Sole {
  // The noise of the sole meeting the floor.
  tick: Tone,
  // The note of the shoe itself.
  knock: Tone,
  // How hard it shakes the floor.
  weight: F64,
  drag_pitch: F64,
  squeak: F64 = 0.0,
}

pub table sole(shoes: Shoes) -> Sole {
  :slippers => Sole { tick: tone(650, 11, 0.8), knock: tone(240, 9, 0.15), weight: 0.3, drag_pitch: 1700 }
  :heels    => Sole { tick: tone(4200, 3, 0.9), knock: tone(1850, 7, 0.7), weight: 0.15, drag_pitch: 3800 }
  :boots    => Sole { tick: tone(1300, 6, 0.6), knock: tone(185, 14, 0.7), weight: 0.9, drag_pitch: 1100 }
  :sneakers => Sole { tick: tone(2100, 5, 0.8), knock: tone(400, 7, 0.3), weight: 0.4, drag_pitch: 2700, squeak: 0.12 }
  :clogs    => Sole { tick: tone(2500, 3, 0.5), knock: tone(760, 13, 0.9), weight: 0.35, drag_pitch: 2000 }
  :wellies  => Sole { tick: tone(900, 9, 0.5), knock: tone(330, 14, 0.7, bend: 0.3), weight: 0.5, drag_pitch: 750 }
}

fn tone(pitch: F64, decay: F64, level: F64, bend: F64 = 0.0) -> Tone {
  Tone { pitch, decay, level, bend }
}

pub data Surface {
  // The note of the stair itself.
  boom: Tone,
  // Raises or lowers the pitch of whatever touches it.
  brightness: F64,
  // How much of the shoe's own note is left.
  hardness: F64,
  echo_decay: F64,
  echo_level: F64,
}

pub table surface(floor: Floor) -> Surface {
  :wood   => Surface { boom: tone(128, 22, 0.6), brightness: 1.0, hardness: 1.0, echo_decay: 50, echo_level: 0.035 }
  :carpet => Surface { boom: tone(96, 15, 0.6), brightness: 0.5, hardness: 0.4, echo_decay: 20, echo_level: 0.015 }
  :stone  => Surface { boom: tone(290, 5, 0.25), brightness: 1.35, hardness: 0.8, echo_decay: 120, echo_level: 0.06 }
}
