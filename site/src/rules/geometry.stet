// Places on the sheet, whose origin is its top left corner.

pub data Point { x: Int, y: Int }
