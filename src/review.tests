import ./repertoire { Piece }

test "every tick is in some column, whether the trace is squeezed or stretched" {
  length = each(Piece.all).score().length()
  for width in 68..1200 {
    expect ticks_in(width - 1, width, length).1 == length
    for tick in 0..length {
      column = column_of(tick, width, length)
      (start, end) = ticks_in(column, width, length)
      expect column < width and start <= tick < end
    }
  }
}
