// The sheet that's being edited, and what follows from it.
import ./picking
import ./sheet { Sheet }

pub var current = Sheet.original()
pub live totes = picking.pick_all(@current)
