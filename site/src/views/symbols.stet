import icons { Drawing, Icon }
import ../rules/gifts { Keepsake }
import ../rules/town { Place }

pub table place_icon(place: Place) -> Drawing {
  :lighthouse => icons.tower_control
  :chapel     => icons.church
  :library    => icons.library_big
  :market     => icons.store
  :cafe       => icons.coffee
  :station    => icons.tram_front
  :pier       => icons.anchor
}

pub table keepsake_icon(keepsake: Keepsake) -> Drawing {
  :bouquet   => icons.flower_2
  :newspaper => icons.newspaper
  :ring      => icons.gem
  :cake      => icons.cake
  :umbrella  => icons.umbrella
  :cheese    => icons.chart_pie
  :key       => icons.key_round
  :fish      => icons.fish
  :letter    => icons.mail
  :sapling   => icons.sprout
  :watch     => icons.watch
}

pub const hiding_icon = icons.archive

// An icon for use inside an <svg>, centered on the origin.
pub view Glyph(name: Drawing, size: F64) {
  <g transform="translate({-size / 2.0},{-size / 2.0}) scale({size / 24.0})">
    <Icon name={name} class="glyph" width="24" height="24"/>
  </g>
}
