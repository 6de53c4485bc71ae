// Cuts a text into pieces. A sentence is a run of whole pieces, so it can only end where one does.
import ./spacing { is_space_at }

// Returns the end of the piece that begins at `start`, which is the next white space.
pub fn piece_end(text: Str, start: Size) -> Size {
  require start < text.size

  claim start < result <= text.size and text.is_boundary(result)
  claim every at in start + 1..result { not is_space_at(text, at) }

  for at in start + 1..text.size {
    if is_space_at(text, at) { return at }
  }

  text.size
}
