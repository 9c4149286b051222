// A kit as its file has it, with the defaults filled in.
part of kits

data KitJson {
  spacing: Map<Text, Text> = Map(),
  components: Map<Text, RowJson> = Map(),
  layouts: Map<Text, RowJson> = Map(),
}

data RowJson {
  gap: Text?,
  wrap: Bool = true,
  goes_by: GoesBy = :screen,
  at: List<RowBreakpointJson> = [],
  odd_pixels: Text?,
  children: List<ChildJson>,
}

data RowBreakpointJson { from: Pixels = 0, to: Pixels = max_number, gap: Text?, wrap: Bool? }
  where from <= to, "from is above to"

data ChildJson {
  name: Text,
  min: Pixels = 0,
  basis: Pixels?,
  max: Pixels = max_number,
  grow: Weight = 1,
  shrink: Weight = 1,
  at: List<ChildBreakpoint> = [],
  row: RowJson?,
  component: Text?,
}

// The old module doesn't take a null for a missing field.
KitJson is Json
RowBreakpointJson is Json { null_is_none = false }

RowJson is Json {
  null_is_none = false
  goes_by as "by"
}

ChildJson is Json {
  null_is_none = false
  component as "use"
}

fn decode(source: [u8]) -> KitJson {
  json.decode_strict<KitJson>(source) catch e { fail InvalidKit { reason: e.public_message() } }
}
