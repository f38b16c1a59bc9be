// Pieces of sentences that the cards, the advice and the diaries share.
import ./calendar { instant_name }
import ./gifts { Keepsake, Spot }
import ./meetings { Meeting }
import ./route { Route }
import ./town { whereabouts }

pub fn ordinal(number: Int) -> Text {
  ending = match number % 10 {
    _ if number % 100 is 11..=13 => "th"
    1 => "st"
    2 => "nd"
    3 => "rd"
    else => "th"
  }

  "{number}{ending}"
}

pub fn the(keepsake: Keepsake) -> Text { "the {keepsake.name}" }

pub fn where_and_when(spot: Spot) -> Text {
  "at {spot.place.mention}, {instant_name(spot.instant())}"
}

pub fn meeting_place(meeting: Meeting, route: Route) -> Text {
  whereabouts(route.position(meeting.middle()))
}

expect [1, 2, 3, 4, 11, 12, 21].map(ordinal).join(" ") == "1st 2nd 3rd 4th 11th 12th 21st"
