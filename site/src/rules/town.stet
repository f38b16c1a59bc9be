// The town is one road, with these places along it at even distances.
pub table Place | title: Str   | mention: Str {
  lighthouse    | "Lighthouse" | "the lighthouse"
  chapel        | "Chapel"     | "the chapel"
  library       | "Library"    | "the library"
  market        | "Market"     | "the market"
  cafe          | "Café"       | "the café"
  station       | "Station"    | "the station"
  pier          | "Pier"       | "the pier"
}

pub const last_stop = 6

// How many places along the road something is, counting from the lighthouse.
pub type Stop = Int where 0 <= it <= last_stop

// The same in half places, for someone who may be between two.
pub type Position = Int where 0 <= it <= 2 * last_stop

pub fn place_at(stop: Stop) -> Place { Place.all[stop] }

pub fn whereabouts(position: Position) -> Text {
  nearer = place_at(position / 2).mention
  if position % 2 == 0 { return "at {nearer}" }
  "between {nearer} and {place_at(position / 2 + 1).mention}"
}

expect whereabouts(12) == "at the pier"
expect whereabouts(3) == "between the chapel and the library"
