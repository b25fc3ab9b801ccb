// Reads a batch file, which has a leg on each line, as `group,amount`.

import ./header { has_header }
import ./leg_line { Leg, LineError, group_field, is_fault_of, is_leg, parse_leg, spells }

// A line that couldn't be read as a leg, and so counts toward no group.
pub data UnparsedLine {
  line: Int,
  // The line without the whitespace around it, or byte order marks at its start. Bytes that aren't
  // UTF-8 are replaced by U+FFFD.
  text: Text,
  reason: LineError,
}

// The numbers of some lines, by the name before their first comma. The names are bytes, since one
// that isn't UTF-8 mustn't match a group that has U+FFFD in its place.
pub type LinesByName = Map<[u8], List<Int>>

pub data Batch { legs: List<Leg>, unparsed: List<UnparsedLine>, unparsed_by_name: LinesByName }

const byte_order_mark = "\u{feff}"

pub spec fn lines_of(contents: [u8]) -> List<List<u8>> {
  contents.parts('\n').map(line => unmarked(line))
}

pub spec fn unmarked(line: [u8]) -> [u8] {
  decreases line.size

  if line.starts_with(byte_order_mark) { unmarked(line[byte_order_mark.size..]) } else { line }
}

// The lines, with a blank one in place of the header.
pub spec fn body_of(contents: [u8]) -> List<List<u8>> {
  lines = lines_of(contents)
  if has_header(lines) { lines.with_item_at(0, []) } else { lines }
}

pub spec fn is_blank(line: [u8]) -> Bool {
  opaque

  line.trim().size == 0
}

pub spec fn are_in_file_order(legs: [Leg]) -> Bool {
  every later in 0..legs.size {
    every earlier in 0..later { legs[earlier].line < legs[later].line }
  }
}

spec fn leg_numbers(lines: [List<u8>]) -> [Int] {
  range_list(1, lines.size + 1).filter(number => {
    not is_blank(lines[number - 1]) and is_leg(lines[number - 1])
  })
}

spec fn unparsed_numbers(lines: [List<u8>]) -> [Int] {
  range_list(1, lines.size + 1).filter(number => {
    not is_blank(lines[number - 1]) and not is_leg(lines[number - 1])
  })
}

// Whether these are all of the legs that the lines spell, and no others.
pub spec fn are_legs_of(lines: [List<u8>], legs: [Leg]) -> Bool {
  are_in_file_order(legs)
    and legs.map(leg => leg.line) == leg_numbers(lines)
    and every leg in legs {
      1 <= leg.line <= lines.size and spells(lines[leg.line - 1], leg)
    }
}

// Whether these are all of the lines that are neither legs nor blank, and no others.
pub spec fn are_unparsed_of(lines: [List<u8>], unparsed: [UnparsedLine]) -> Bool {
  unparsed.map(each => each.line) == unparsed_numbers(lines)
}

// The numbers of the unparsed lines that have this name before their first comma.
pub spec fn unparsed_naming(lines: [List<u8>], name: [u8]) -> [Int] {
  range_list(1, lines.size + 1).filter(number => is_naming(lines[number - 1], name))
}

spec fn is_naming(line: [u8], name: [u8]) -> Bool {
  opaque

  not is_blank(line) and not is_leg(line) and line.has(',') and group_field(line) == name
}

pub spec fn are_unparsed_by_name(lines: [List<u8>], by_name: LinesByName) -> Bool {
  every name: [u8] { (by_name.get(name) else []) == unparsed_naming(lines, name) }
}

// Whether each unparsed line is quoted as it stands in the file, with the right reason.
pub spec fn are_explained(lines: [List<u8>], unparsed: [UnparsedLine]) -> Bool {
  every bad in unparsed {
    1 <= bad.line <= lines.size
      and bad.text == lines[bad.line - 1].trim().utf8_lossy()
      and is_fault_of(lines[bad.line - 1], bad.reason)
  }
}

pub fn parse(contents: [u8]) -> Batch {
  claim are_legs_of(body_of(contents), result.legs)
  claim are_unparsed_of(body_of(contents), result.unparsed)
  claim are_explained(body_of(contents), result.unparsed)
  claim are_unparsed_by_name(body_of(contents), result.unparsed_by_name)

  lines = body(contents)
  spec all = body_of(contents)
  var legs = List<Leg>(), unparsed = List<UnparsedLine>(), unparsed_by_name = LinesByName()
  for at, line in lines {
    invariant are_legs_of(all[..at], legs)
    invariant are_unparsed_of(all[..at], unparsed)
    invariant are_explained(all, unparsed)
    invariant are_unparsed_by_name(all[..at], unparsed_by_name)

    number = at + 1
    prove line == all[at]
    proof one_more_line(all, at)
    prove every name: [u8] {
      unparsed_naming(all[..number], name)
        == unparsed_naming(all[..at], name) + only_if(is_naming(line, name), number)
    } by {
      one_more_naming(all, at, name)
    }

    if is_only_whitespace(line) { continue }
    leg = parse_leg(number, line) catch reason {
      unparsed.push(UnparsedLine { line: number, text: line.trim().utf8_lossy(), reason })
      if line.cut(',') is (name, some(_)) {
        unparsed_by_name.get_or_insert(name.trim(), []).push(number)
      }

      continue
    }

    legs.push(leg)
  }

  Batch { legs, unparsed, unparsed_by_name }
}

spec fn only_if(condition: Bool, number: Int) -> [Int] {
  if condition { [number] } else { [] }
}

proof fn one_more_line(lines: [List<u8>], at: Int) {
  require 0 <= at < lines.size

  spec is_read = not is_blank(lines[at])
  claim leg_numbers(lines[..at + 1])
    == leg_numbers(lines[..at]) + only_if(is_read and is_leg(lines[at]), at + 1)
  claim unparsed_numbers(lines[..at + 1])
    == unparsed_numbers(lines[..at]) + only_if(is_read and not is_leg(lines[at]), at + 1)
}

proof fn one_more_naming(lines: [List<u8>], at: Int, name: [u8]) {
  require 0 <= at < lines.size
  claim unparsed_naming(lines[..at + 1], name)
    == unparsed_naming(lines[..at], name) + only_if(is_naming(lines[at], name), at + 1)

  prove range_list(1, at + 2) == range_list(1, at + 1) + [at + 1]

  filter_same(
    range_list(1, at + 1),
    number => is_naming(lines[..at + 1][number - 1], name),
    number => is_naming(lines[..at][number - 1], name),
  )
}

fn body(contents: [u8]) -> List<[u8]> {
  claim result.size == body_of(contents).size
  claim every at, line in result { line == body_of(contents)[at] }

  var lines: List<[u8]> = contents.split('\n').map(line => skip_marks(line))

  // The header is blanked and not removed, so that the lines after it keep their numbers.
  if header.is_first_in(lines) { lines[0] = "" }
  lines
}

fn is_only_whitespace(line: [u8]) -> Bool {
  claim result == is_blank(line)

  line.trim().is_empty()
}

// Where files were joined, each one's byte order mark starts a line, and an empty one's adds to it.
fn skip_marks(line: [u8]) -> [u8] {
  claim result == unmarked(line)

  var rest = line
  while rest.starts_with(byte_order_mark) {
    decreases rest.size

    rest = rest[byte_order_mark.size..]
  }

  rest
}
