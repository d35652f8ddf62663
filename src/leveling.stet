// Works out where tubers would go if they were handed out one at a time, in a time that doesn't
// depend on how many there are. It's like pouring water over columns of different heights.

// Something that can rise from its height by up to `room` tubers.
pub data Column { height: Int, room: Size }

// Returns each column's share, if each tuber goes to the lowest column that has room, or to the
// first on a tie. Tubers that find no room are left over.
pub fn shares(columns: [Column], tubers: Size) -> List<Size> {
  bottom = columns.map(column => column.height).min() else return []
  top = columns.map(column => column.height + column.room).max() else return []
  level = bottom
    + (top - bottom).partition_point(rise => needed_for(bottom + rise + 1, columns) <= tubers)

  // There are too few left to raise every column that's at this level.
  var left = tubers - needed_for(level, columns), result = List<Size>()
  for column in columns {
    share = column.share_at(if left > 0 { level + 1 } else { level })
    left -= share - column.share_at(level)
    result.push(share)
  }

  result
}

// A few hundred huge columns would overflow an Int.
fn needed_for(level: Int, columns: [Column]) -> i128 {
  columns.sum(column => i128(column.share_at(level)))
}

fn Column.share_at(self, level: Int) -> Size { (level - @height).clamp(0, @room) }
