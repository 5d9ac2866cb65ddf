// The piece that's being worked on.
import ../rules/piece { opening }

pub var piece = opening()
pub live pattern = @piece.pattern
