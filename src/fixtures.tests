// Makes a register from the CSV lines that a test gives, under the usual header.
import ./index { Index }
import ./register { Marriage }

const columns = "volume,page,year,given_1,surname_1,former_1,given_2,surname_2,former_2"

pub const header = "{columns}\n"
pub const header_with_note = "{columns},note\n"

pub fn read_lines(lines: Str) -> List<Marriage> { register.parse(header + lines) }

// Repeats aren't merged, so each line is a marriage.
pub fn index_of(lines: Str) -> Index { Index.new(read_lines(lines)) }
