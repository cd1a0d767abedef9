// The models that are still left, as indexes into the candidates.

// Most go in the first pass, so until then there's no list.
pub type Pool = whole(count: Size) | listed(List<u32>)

pub spec fn Pool.has(self, index: u32) -> Bool {
  match self {
    :whole(count) => index < count
    :listed(indexes) => indexes.has(index)
  }
}

pub fn Pool.size(self) -> Size {
  match self {
    :whole(count) => count
    :listed(indexes) => indexes.size
  }
}

pub fn Pool.at(self, place: Size) -> u32 {
  if self is :listed(indexes) { indexes[place] } else { u32(place) }
}

// So many of them, evenly spaced.
pub fn Pool.sample(self, count: Size) -> List<u32> {
  List.filled_by(count, n => @at(n * @size() / count))
}

pub fn Pool.filter(self, keep: fn(u32) -> Bool) -> List<u32> {
  claim every index: u32 {
    if @has(index) and keep(index) { result.has(index) }
  }

  claim every index in result { @has(index) }

  var kept = List<u32>()
  for place in 0..@size() {
    invariant every done in 0..place {
      if keep(@at(done)) { kept.has(@at(done)) }
    }

    if keep(@at(place)) { kept.push(@at(place)) }
  }

  kept
}

pub fn Pool.among(self, wanted: Set<u32>) -> List<u32> {
  if wanted.is_empty() { [] } else { @filter(index => wanted.has(index)) }
}
