// Finds the items of a list, which often have no stop to end them.
import unicode
import ./chars { first_char }
import ./labels
import ./marks
import ./spacing

type Kind = bullet | number | letters

// What a line begins with, if that may begin an item. A bullet has no label.
data Marker { kind: Kind, label: Text = "" }

data MarkedLine { at: Size, marker: Marker, follows_colon: Bool }

// Returns the positions at which a list's items begin.
pub fn item_starts(text: Str) -> Set<Size> {
  var starts = Set<Size>(), lines = List<MarkedLine>(), is_line_start = true, last_ink = ' '
  spacing.each_char(text, (at, c, is_new_paragraph) => {
    if is_new_paragraph {
      starts.extend(items_among(lines))
      lines.clear()
    }

    if spacing.is_space(c) {
      if spacing.is_line_end_at(text, at) { is_line_start = true }
      return
    }

    if is_line_start
        and text.slice(at, text.size) is some(line)
        and marker_of(line) is some(marker) {
      lines.push(MarkedLine { at, marker, follows_colon: last_ink is ':' | '：' })
    }

    is_line_start = false
    last_ink = c
  })

  starts.extend(items_among(lines))
  starts
}

// Wrapping can leave a dash, a number or a "p." at the start of a line by chance. So one that
// doesn't follow a colon needs support from the other marked lines of its paragraph.
fn items_among(lines: [MarkedLine]) -> List<Size> {
  (has_numbers, has_letters) = (has_series(lines, :number), has_series(lines, :letters))
  lines.filter_map(line => {
    is_supported = match line.marker.kind {
      _ if line.marker.label is "1" | "a" | "i" => lines.size > 1
      :bullet => lines.size > 1
      :number => has_numbers
      :letters => has_letters
    }

    if line.follows_colon or is_supported { line.at } else { none }
  })
}

// Says whether there are two different labels of one kind.
fn has_series(lines: [MarkedLine], kind: Kind) -> Bool {
  first = lines.first_where(line => line.marker.kind == kind) else return false
  lines.any(line => line.marker.kind == kind and line.marker != first.marker)
}

// A marker is a bullet or a label, with a space or a tab after it.
fn marker_of(line: Str) -> Marker? {
  var rest = line
  if marks.is_bullet(try rest.next_char()) {
    return if first_char(rest) is some(' ' | '\t') { Marker { kind: :bullet } } else { none }
  }

  label = try labels.read(line)
  is_set_apart = if label.mark == '．' {
    // A wide period needs no space after it, but ３．１４ is a number.
    label.kind == :number and not unicode.is_digit(label.after else ' ')
  } else {
    label.after is some(' ' | '\t')
  }

  match label.kind {
    _ if not is_set_apart => none
    :number => Marker { kind: :number, label: label.name }
    :lowercase => Marker { kind: :letters, label: label.name }
    // A line of prose often begins with an initial.
    :capitals => none
  }
}
