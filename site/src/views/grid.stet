// The chart's paper: its days, its hours and its places.
import icons
import ../rules/calendar { days, instants_a_day, last_hour, last_instant }
import ../rules/layout { Layout, pairs }
import ../rules/town { Place, last_stop }
import ./symbols { Glyph, place_icon }

const hour_icons = [icons.sunrise, icons.sun, icons.sunset, icons.moon]

// The grid reaches half a step past the first and the last of everything.
const road_end = F64(2 * last_stop + 1)

pub view Grid(layout: Layout) {
  <g class="grid" aria-hidden="true">
    for index, day in days key index { <Day layout={layout} index={index} name={day}/> }
    for hour in 0..=last_hour {
      instant = F64(2 * hour)
      <polyline
        class="hour"
        points={pairs([layout.point(instant, -1.0), layout.point(instant, road_end)])}
      />
      <g class="clock" transform={layout.point(instant, -1.0, aside: -12.0).translation()}>
        <Glyph name={hour_icons[hour % hour_icons.size]} size={12.0}/>
      </g>
    }
    for place in Place.all { <Row layout={layout} place={place}/> }
  </g>
}

view Day(layout: Layout, index: Int, name: Str) {
  first = F64(index * instants_a_day - 1)
  last = first + F64(instants_a_day)
  corners = [
    layout.point(first, -1.0),
    layout.point(last, -1.0),
    layout.point(last, road_end),
    layout.point(first, road_end),
  ]
  label =
    layout.point((first + last) / 2.0, -1.0, aside: if layout == :wide { -32.0 } else { -26.0 })

  <polygon class="day" class.shaded={index % 2 == 0} points={pairs(corners)}/>
  <text
    class="day-name"
    transform="{label.translation()} rotate({if layout == :wide { 0 } else { -90 }})"
  >
    {name}
  </text>
}

view Row(layout: Layout, place: Place) {
  position = F64(2 * Int(place))
  ends = [layout.point(-1.0, position), layout.point(F64(last_instant + 1), position)]
  is_wide = layout == :wide

  <polyline class="road" points={pairs(ends)}/>
  <g
    class="place"
    transform={layout.point(if is_wide { -8.9 } else { -4.7 }, position).translation()}
  >
    <Glyph name={place_icon(place)} size={18.0}/>
    if is_wide {
      <text x="16" y="5">{place.title}</text>
    } else {
      <text class="below" y="24">{place.title}</text>
    }
  </g>
}
