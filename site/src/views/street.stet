// A picture of the town, with the two of them in it.
import icons
import ../rules/calendar { Partner, instant_name }
import ../rules/gifts { Keepsake }
import ../rules/scene { Walker, held_by, nearest_instant, sun_angle, walker }
import ../rules/story { Story }
import ../rules/town { Place, whereabouts }
import ./buildings { Building }
import ./symbols { Glyph, hiding_icon, keepsake_icon }

const town_width = 980.0
const close_up_width = 400.0
const ground = 160.0

fn x_of(stop: F64) -> F64 { 70.0 + 140.0 * stop }

// With `follows`, it shows only the part of town around that partner.
pub view Street(story: Story, time: F64, follows: Partner?) {
  width = if follows is none { town_width } else { close_up_width }
  center = if follows is some(who) { x_of(walker(story, who, time).stop) } else { 0.0 }
  left = (center - width / 2.0).clamp(0.0, town_width - width)
  height_of_sun = sun_angle(time).sin()
  night = (-1.3 * height_of_sun).clamp(0.0, 1.0)
  (ada, otto) = (walker(story, :ada, time), walker(story, :otto, time))

  <svg
    id="street"
    viewBox="{left} 0 {width} 210"
    role="img"
    aria-label={description(story, time)}
    style.--night="{night * 100.0}%"
    style.--twilight="{(1.0 - height_of_sun.abs()) * 100.0}%"
  >
    <Sky angle={sun_angle(time)} middle={left + width / 2.0} reach={width * 0.36} night={night}/>
    <path class="hills" d="M0,160 V112 Q90,80 200,116 T430,108 T660,122 T860,142 V160 Z"/>
    <rect class="sea" x="860" y="142" width="120" height="20"/>
    <rect class="verge" y={ground} width={town_width} height="50"/>
    <rect class="road" y={ground} width={town_width} height="24"/>
    for place in Place.all {
      <g transform="translate({x_of(F64(Int(place)))},{ground})"><Building place={place}/></g>
    }
    if story.hiding_place is some(place) {
      <Hoard place={place} hidden={held_by(:hiding_place(place), story, time)}/>
    }
    <Figure who={:ada} walker={ada} time={time}/>
    <Figure who={:otto} walker={otto} time={time}/>
    if (ada.stop - otto.stop).abs() < 0.15 {
      <g class="love" transform="translate({x_of((ada.stop + otto.stop) / 2.0)},{ground - 46.0})">
        <Glyph name={icons.heart} size={22.0}/>
      </g>
    }
  </svg>
}

fn description(story: Story, time: F64) -> Text {
  instant = nearest_instant(time)
  places =
    Partner.all.map(who => "{who.title} is {whereabouts(story.lines.of(who).position(instant))}")
  var words = "On {instant_name(instant)}, {places.join(" and ")}."
  place = story.hiding_place else return words
  for keepsake in held_by(:hiding_place(place), story, F64(instant)) {
    words.add(" The {keepsake.name} lies hidden at {place.mention}.")
  }

  words
}

// What's hidden is shown in a bubble over the roof, where nobody can seem to be holding it.
view Hoard(place: Place, hidden: List<Keepsake>) {
  spread = 11 * hidden.size

  <g class="hoard" transform="translate({x_of(F64(Int(place)))},{ground - 116.0})">
    <path
      class="bubble"
      d="M{-spread},-14 H{spread} a14,14 0 0 1 0,28 H5 L0,22 L-5,14 H{-spread} a14,14 0 0 1 0,-28 Z"
    />
    <g transform="translate({-spread},0)"><Glyph name={hiding_icon} size={14.0}/></g>
    for index, keepsake in hidden key index {
      <g class="lying" transform="translate({22 * (index + 1) - spread},0)">
        <Glyph name={keepsake_icon(keepsake)} size={17.0}/>
      </g>
    }
  </g>
}

view Sky(angle: F64, middle: F64, reach: F64, night: F64) {
  (across, up) = (angle.cos() * reach, angle.sin())

  <rect class="sky" width={town_width} height={ground}/>
  <g class="stars" opacity={night}>
    for star in 1..=40 {
      <circle cx={star * star * 37 % 977} cy={star * 53 % 101} r={0.6 + 0.4 * F64(star % 3)}/>
    }
  </g>
  <circle class="sun" cx={middle - across} cy={104.0 - up * 80.0} r="17"/>
  <path
    class="moon"
    d="M4,-13 a13,13 0 1 0 9,19 a12,12 0 0 1 -9,-19 Z"
    transform="translate({middle + across},{170.0 + up * 135.0})"
  />
}

view Figure(who: Partner, walker: Walker, time: F64) {
  // They stand a little apart, so that both show when they meet.
  beside = if who == :ada { -1.0 } else { 1.0 }
  stride = if walker.is_walking { 7.0 * (time * 360.0 * 2.0).to_radians().sin() } else { 0.0 }

  <g
    class="figure {who.name}"
    transform="translate({x_of(walker.stop) + 12.0 * beside},{ground + 18.0})"
  >
    <g transform="scale({if walker.faces_the_pier { 1 } else { -1 }},1)">
      <path class="legs" d="M{stride - 3.0},0 L-2,-16 M{3.0 - stride},0 L2,-16"/>
      <path
        class="coat"
        d={
          if who == :ada { "M-11,-12 L-5,-34 H5 L11,-12 Z" } else { "M-8,-14 L-7,-34 H7 L8,-14 Z" }
        }
      />
      <circle class="face" cy="-41" r="7"/>
      <circle class="eye" cx="3.5" cy="-41" r="1"/>
      if who == :ada {
        <path class="hair" d="M7,-43 A8,8 0 0 0 -8,-42 L-10,-32 H-3 L-1,-44 Z"/>
      } else {
        <path class="coat" d="M-9,-44 H12 V-47 H6 L5,-54 H-6 L-7,-47 H-9 Z"/>
      }
    </g>
    for index, keepsake in walker.carrying key index {
      <g class="carried" transform="translate({beside * 24.0},{-24 - 25 * index})">
        <circle r="12"/>
        <Glyph name={keepsake_icon(keepsake)} size={16.0}/>
      </g>
    }
  </g>
}
