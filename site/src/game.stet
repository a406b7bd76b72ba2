// The game that's being played.
import ./rules/crossing { Crossing }
import ./rules/puzzle { BridgeName, build }

pub var name = BridgeName { strait: :sound, number: 1 }
pub var puzzle = build(@name)
pub var crossing = Crossing(@puzzle.bridge())
