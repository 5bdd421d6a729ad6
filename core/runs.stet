// Returns where the run that starts at `first` ends, which is at `limit` at the latest.
pub inline fn run_end(first: Size, limit: Size, is_in_run: fn(Size) -> Bool) -> Size {
  require first < limit
  claim first < result <= limit and every at in first + 1..result { is_in_run(at) }
  claim result == limit or not is_in_run(result)

  for at in first + 1..limit {
    if not is_in_run(at) { return at }
  }

  limit
}
