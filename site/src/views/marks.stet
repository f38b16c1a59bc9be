// What's drawn on the chart's paper.
import icons { Drawing }
import ../rules/calendar { Partner, instant_name, instants_a_day, last_instant }
import ../rules/gifts { Spot }
import ../rules/layout { Layout, pairs, side }
import ../rules/meetings { Meeting }
import ../rules/route { Lines, Route }
import ../rules/story { Story }
import ../rules/threads { threads }
import ../rules/town { Place }
import ./symbols { Glyph, hiding_icon, keepsake_icon }

// Each line is drawn this far to its own side, so that both show when they walk together.
const line_gap = 2.0

pub view Line(layout: Layout, who: Partner, route: Route) {
  aside = side(who) * line_gap
  birth = who.other().final_instant()
  start = layout.badge(route, who, aside)

  <g class="line {who.name}">
    <polyline
      class="life"
      points={pairs([start] + layout.along(route, birth, who.final_instant(), aside))}
    />
    // An arrowhead each night shows which way this life runs.
    for night in instants_a_day - 1..last_instant by instants_a_day {
      behind = layout.point_on(route, if who == :ada { night - 1 } else { night + 1 }, aside)
      at = layout.point_on(route, night, aside)
      degrees = (at.y - behind.y).atan2(at.x - behind.x).to_degrees()
      <path
        class="arrow"
        d="M-5,-6 L6,0 L-5,6 L-2,0 Z"
        transform="{at.translation()} rotate({degrees})"
      />
    }
    <g transform={start.translation()}>
      <circle class="badge" r="10"/>
      <text class="initial" y="4.5">{who.title.first_bytes(1)}</text>
    </g>
  </g>
}

// A band along the place for the whole week, with a box in the middle of each day.
pub view HidingPlace(layout: Layout, place: Place) {
  route = Route.staying_at(Int(place))

  <g class="hiding-place">
    <title>"The hiding place, at {place.mention}"</title>
    <polyline
      class="shelf"
      points={pairs([layout.point_on(route, 0), layout.point_on(route, last_instant)])}
    />
    for afternoon in 3..last_instant by instants_a_day {
      <g transform={layout.point_on(route, afternoon, aside: 9.0).translation()}>
        <Glyph name={hiding_icon} size={13.0}/>
      </g>
    }
  </g>
}

pub view Threads(layout: Layout, story: Story) {
  for index, thread in threads(story, layout) key index {
    <polyline
      class="thread gift-{thread.gift}"
      class.paradox={thread.is_paradox}
      points={pairs(thread.points)}
    />
    if thread.is_paradox {
      // The label goes between the middles of the loop's two halves.
      (hers, his) =
        (thread.points[thread.points.size / 4], thread.points[thread.points.size * 3 / 4])
      <text class="warning-label" x={(hers.x + his.x) / 2.0} y={(hers.y + his.y) / 2.0 + 4.0}>
        "∞ paradox"
      </text>
    }
  }
}

pub view Glow(layout: Layout, route: Route, meeting: Meeting) {
  // The first point comes twice, since a line of one point isn't drawn.
  points =
    [layout.point_on(route, meeting.first)] + layout.along(route, meeting.first, meeting.last)

  <polyline class="glow" points={pairs(points)}/>
}

// A meeting has two numbers, since each partner counts from their own end of the week.
pub view Heart(layout: Layout, route: Route, meeting: Meeting, index: Int, count: Int) {
  <g class="heart" transform={layout.point_on(route, meeting.middle()).translation()}>
    <Glyph name={icons.heart} size={20.0}/>
  </g>
  for who in Partner.all {
    at = layout.point_on(route, meeting.middle(), aside: side(who) * 24.0)
    <text class="count {who.name}" x={at.x} y={at.y + 4.0}>
      "{if who == :ada { index + 1 } else { count - index }}"
    </text>
  }
}

pub type Purpose = origin | occasion | errand

pub view Markers(layout: Layout, story: Story) {
  for index, fate in story.fates key index {
    icon = keepsake_icon(fate.gift.keepsake)
    if fate.gift.origin is some(origin) {
      <Marker
        layout={layout}
        spot={origin}
        purpose={:origin}
        icon={icon}
        is_done={origin.is_reached(story.lines)}
      />
    }
    <Marker
      layout={layout}
      spot={fate.gift.occasion}
      purpose={:occasion}
      icon={icon}
      is_done={fate.has_arrived(story.lines)}
    />
  }
  for index, errand in story.errands key index {
    <Marker
      layout={layout}
      spot={errand.spot}
      purpose={:errand}
      icon={icons.pin}
      is_done={errand.spot.is_reached(story.lines)}
    />
  }
}

view Marker(layout: Layout, spot: Spot, purpose: Purpose, icon: Drawing, is_done: Bool) {
  at = layout.marker(spot)

  <g
    class="marker {spot.who.name} {purpose.name}"
    class.done={is_done}
    transform={at.translation()}
  >
    <title>"{spot.who.title} at {spot.place.mention}, {instant_name(spot.instant())}"</title>
    <Badge purpose={purpose} icon={icon}/>
    if purpose != :errand and not is_done {
      <text class="caption" y={if purpose == :origin { -19 } else { -24 }}>
        if purpose == :origin { "from" } else { "to" }
      </text>
    }
  </g>
}

pub view Badge(purpose: Purpose, icon: Drawing) {
  match purpose {
    :origin => <circle class="shape" r="14"/>
    :occasion => <path class="shape" d="M0,-19 L19,0 L0,19 L-19,0 Z"/>
    :errand => <rect class="shape" x="-11" y="-11" width="22" height="22" rx="5"/>
  }
  <g class="emblem">
    <Glyph name={icon} size={if purpose == :errand { 15.0 } else { 18.0 }}/>
  </g>
}
