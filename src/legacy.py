"""The Python side of legacy.stet."""
import json

import kit_widths
from stet import BadSpacing, OldBox, OldRow


class OldKit:
    def __init__(self, kit):
        self.kit = kit

    @staticmethod
    def open(source):
        return OldKit(json.loads(source))

    def spacing(self, value, limit):
        try:
            pixels = kit_widths.resolve_spacing(self.kit, value)
        except kit_widths.SpacingError as error:
            raise BadSpacing(str(error)) from error
        except ValueError as error:  # Python limits the digits that it reads as one number.
            raise BadSpacing("a length has too many digits") from error
        if pixels > limit:
            raise BadSpacing(f'"{value}" is more than {limit} pixels')
        return pixels

    def measure(self, name, screen_width):
        return [
            OldRow(row["path"], [OldBox(x, width) for x, width in row["boxes"]], row["left_over"])
            for row in kit_widths.measure(self.kit, name, screen_width)
        ]
