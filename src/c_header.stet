// Writes an image as the header that firmware/typo_fix.c includes.

import ./image { Image }

const bytes_per_line = 12

pub fn of(table: Image) -> Text {
  var out = "// Made by typo-table, for typo_fix.c.\n"
  out.add("static const uint8_t typo_table[{table.bytes.size}] TYPO_TABLE_STORAGE = \{\n")
  for line in table.bytes.chunks(bytes_per_line) {
    out.add("    {line.map(byte => "0x{byte.hex(2)},").join(" ")}\n")
  }

  out + "};\n"
}
