import icons
import ./marks { Badge }
import ./symbols { Glyph }

// Says what the chart's marks mean.
pub view Legend() {
  <ul aria-label="Key to the chart">
    <Item text="Where a gift comes from">
      <g class="ada"><Badge purpose={:origin} icon={icons.gift}/></g>
    </Item>
    <Item text="Its occasion">
      <g class="otto"><Badge purpose={:occasion} icon={icons.gift}/></g>
    </Item>
    <Item text="An errand"><g class="ada"><Badge purpose={:errand} icon={icons.pin}/></g></Item>
    <Item text="A meeting"><g class="love"><Glyph name={icons.heart} size={22.0}/></g></Item>
    <Item text="A gift on its way"><path class="beads gift-0" d="M-16,0 H18"/></Item>
    <Item text="A paradox"><ellipse class="loop" rx="16" ry="10"/></Item>
  </ul>
}

view Item(text: Str, children: view()) {
  <li><svg viewBox="-21 -21 42 42" aria-hidden="true">children()</svg>{text}</li>
}
