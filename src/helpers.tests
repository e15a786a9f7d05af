import ./tables { Tables }

pub const shipped_file: [u8] = embed "../tables.json"

pub const shipped: Tables = tables.parse(shipped_file) catch _ { panic("tables.json is invalid") }
