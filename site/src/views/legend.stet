import icons
import ../game
import ./marks { Badge }
import ./symbols { Glyph, hiding_icon }

// Says what the chart's marks mean.
pub view Legend() {
  <ul aria-label="Key to the chart">
    <Item text="Where a gift comes from">
      <g class="ada"><Badge purpose={:origin} icon={icons.gift}/></g>
    </Item>
    <Item text="Its occasion">
      <g class="otto"><Badge purpose={:occasion} icon={icons.gift}/></g>
    </Item>
    <Item text="An errand"><g class="ada"><Badge purpose={:errand} icon={icons.pin}/></g></Item>
    <Item text="A meeting"><g class="love"><Glyph name={icons.heart} size={22.0}/></g></Item>
    <Item text="A gift on its way"><path class="beads gift-0" d="M-16,0 H18"/></Item>
    <Item text="A paradox"><ellipse class="loop" rx="16" ry="10"/></Item>
    if game.week.hiding_place is not none {
      <Item text="The hiding place"><Shelf/><Glyph name={hiding_icon} size={18.0}/></Item>
      <Item text="A gift lying there"><Shelf/><path class="beads gift-0" d="M-12,0 H14"/></Item>
    }
  </ul>
}

view Shelf() {
  <rect class="shelf" x="-20" y="-13" width="40" height="26" rx="13"/>
}

view Item(text: Str, children: view()) {
  <li><svg viewBox="-21 -21 42 42" aria-hidden="true">children()</svg>{text}</li>
}
