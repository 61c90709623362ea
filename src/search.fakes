// What the tests of other modules need of a search.

// Decides the markers that come after an outline, with no limit to force a choice.
pub fn decide_freely(settled: Outline, markers: [Marker]) -> List<Decision> {
  var search = Search.new(markers.size, Int(u32.max_value()))
  search.settled = settled
  search.candidates = [Candidate { outline: settled }]
  decide_all(search, markers)
}

pub fn decide_all(take search: Search, markers: [Marker]) -> List<Decision> {
  var decisions = List<Decision>()
  for marker in markers { decisions.append(search.add(marker)) }
  decisions + search.finish()
}
