// Calls the old Python module, legacy/kit_widths.py. legacy.py is the glue.
import glue
import ./units { Pixels }

// The old module's lengths have fractions. `x` is from the left edge of the row.
pub data OldBox { x: F64, width: F64 }

// `left_over` is the spare room, and is negative if the row overflows.
pub data OldRow { path: Text, boxes: List<OldBox>, left_over: F64 }

pub data BadSpacing { reason: Text }

// A kit, as the old module reads it.
pub foreign type OldKit

pub port Legacy {
  OldKit.open(source: [u8]) readonly -> OldKit fails glue.LibraryError

  // Python's integers have no limit, so the glue refuses a length above `limit` before it crosses.
  OldKit.spacing(self, value: Str, limit: Pixels) readonly -> Pixels fails BadSpacing

  // Returns the rows of a component or a layout, each before those inside it.
  OldKit.measure(self, name: Str, screen_width: Pixels) readonly -> List<OldRow>
    fails glue.LibraryError
}
