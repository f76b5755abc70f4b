// A run of a take's frames.

// The frames `start..end`.
pub data Stretch { start: Size, end: Size }

pub fn Stretch.size(self) -> Int { @end - @start }

pub fn Stretch.has(self, at: Size) -> Bool { @start <= at < @end }

pub fn Stretch.indexes(self) -> List<Size> { List.filled_by(@size(), i => Size(@start + i)) }

// Where the stretch lies in a take, if it was found in a slice that starts at frame `offset`.
pub fn Stretch.shifted(self, offset: Size) -> Stretch {
  Stretch { start: offset + @start, end: offset + @end }
}

// Returns each run of true flags. The first flag is that of frame `offset`.
pub fn stretches_of(flags: [Bool], offset: Size = 0) -> List<Stretch> {
  var stretches = List<Stretch>(), end = offset
  for run in flags.chunks_by(flag => flag) {
    end += run.size
    if run[0] { stretches.push(Stretch { start: end - run.size, end }) }
  }

  stretches
}

expect stretches_of([true, false, true, true], offset: 10)
  == [Stretch { start: 10, end: 11 }, Stretch { start: 12, end: 14 }]
