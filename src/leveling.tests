type Height = Int where -4 <= it <= 4
type Room = Int where 0 <= it <= 5
type Tubers = Int where 0 <= it <= 30

fn one_at_a_time(columns: [Column], tubers: Size) -> List<Size> {
  var given = List<Size>.filled(columns.size, 0)
  for _ in 0..tubers {
    var lowest: Size? = none
    for at, column in columns {
      if given[at] == column.room { continue }
      if lowest is some(known)
          and columns[known].height + given[known] <= column.height + given[at] {
        continue
      }

      lowest = at
    }

    if lowest is some(at) { given[at] += 1 }
  }

  given
}

test "the shares are those of one tuber at a time" (drawn: List<(Height, Room)>, tubers: Tubers) {
  columns = drawn.map(((height, room)) => Column { height, room })
  expect shares(columns, tubers) == one_at_a_time(columns, tubers)
}

test "the last tubers go to the first of the lowest columns" {
  columns = [(3, 9), (0, 1), (1, 9), (2, 9)].map(((height, room)) => Column { height, room })
  expect shares(columns, 6) == [1, 1, 3, 1]
  expect shares(columns, 99) == [9, 1, 9, 9]
}

test "the largest stock is shared among many of the largest plots" {
  columns = List.filled(1024, Column { height: 1, room: Size.largest() - 1 })
  expect shares(columns, Size.largest() - 1) == List<Size>.filled(1023, 1 << 46) + [(1 << 46) - 1]
}
