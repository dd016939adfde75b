import ./query { Queries }

// Returns each query that the work raises, after its line's number.
pub fn queries_from(work: fn() fails Queries) -> List<Text> {
  work() catch failure {
    return failure.all.map(each => "{each.line}: {each.message}")
  }

  []
}
