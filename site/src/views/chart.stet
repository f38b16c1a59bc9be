import ../rules/calendar { Partner }
import ../rules/layout { Layout }
import ../rules/story { Story }
import ./grid { Grid }
import ./marks { Glow, Heart, Line, Markers }

pub view Chart(layout: Layout, story: Story) {
  <svg
    id="chart"
    viewBox="0 0 {layout.width} {layout.height}"
    role="img"
    aria-label="Chart of the week"
  >
    <Grid layout={layout}/>
    for index, meeting in story.meetings key index {
      <Glow layout={layout} route={story.lines.ada} meeting={meeting}/>
    }
    for who in Partner.all {
      <Line layout={layout} who={who} route={story.lines.of(who)}/>
    }
    for index, meeting in story.meetings key index {
      <Heart
        layout={layout}
        route={story.lines.ada}
        meeting={meeting}
        index={index}
        count={story.meetings.size}
      />
    }
    <Markers layout={layout} story={story}/>
  </svg>
}
