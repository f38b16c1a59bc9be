import ../rules/town { Place }

// Each part is a list of SVG shapes, for a building that stands on the origin.
data Outline { walls: List<Text>, roof: List<Text>, windows: List<Text> }

fn outline(place: Place) -> Outline {
  match place {
    :lighthouse => Outline {
      walls: ["M-20,0 L-12,-92 H12 L20,0 Z", "M20,0 V-24 H48 V0 Z"],
      roof: [
        "M-17,-92 H17 V-97 H-17 Z",
        "M-14,-110 L0,-124 L14,-110 Z",
        "M-17.2,-32 H17.2 L16,-46 H-16 Z",
        "M-14.6,-62 H14.6 L13.4,-76 H-13.4 Z",
        "M18,-24 L20,-36 H44 L52,-24 Z",
      ],
      windows: [
        "M-10,-97 V-110 H10 V-97 Z",
        "M-5,0 V-14 Q0,-20 5,-14 V0 Z",
        "M29,-9 V-18 H39 V-9 Z",
      ],
    }
    :chapel => Outline {
      walls: ["M-42,0 V-76 H-14 V-42 H44 V0 Z"],
      roof: ["M-46,-76 L-28,-116 L-10,-76 Z", "M-14,-42 V-62 H36 L49,-42 Z"],
      windows: [
        "M-34,-54 V-64 Q-28,-73 -22,-64 V-54 Z",
        "M-35,0 V-20 Q-28,-31 -21,-20 V0 Z",
        "M0,-13 V-28 Q5,-37 10,-28 V-13 Z",
        "M22,-13 V-28 Q27,-37 32,-28 V-13 Z",
      ],
    }
    :library => Outline {
      walls: ["M-46,0 V-58 H46 V0 Z"],
      roof: ["M-53,-58 L0,-84 L53,-58 Z", "M-52,0 V-6 H52 V0 Z"],
      windows: [
        "M-36,-14 V-48 H-25 V-14 Z",
        "M-16,-14 V-48 H-5 V-14 Z",
        "M5,-14 V-48 H16 V-14 Z",
        "M25,-14 V-48 H36 V-14 Z",
      ],
    }
    :market => Outline {
      walls: ["M-50,0 V-44 H-46 V-18 H46 V-44 H50 V0 Z", "M-2,-18 V-44 H2 V-18 Z"],
      roof: [
        "M-56,-44 L-46,-64 H46 L56,-44 q-8,10 -16,0 q-8,10 -16,0 q-8,10 -16,0 q-8,10 -16,0 q-8,10 -16,0 q-8,10 -16,0 q-8,10 -16,0 Z",
      ],
      windows: [
        "M-40,-18 a7,7 0 0 1 14,0 Z",
        "M-23,-18 a7,7 0 0 1 14,0 Z",
        "M9,-18 a7,7 0 0 1 14,0 Z",
        "M26,-18 a7,7 0 0 1 14,0 Z",
      ],
    }
    :cafe => Outline {
      walls: ["M-38,0 V-72 H38 V0 Z", "M18,-80 V-100 H27 V-80 Z"],
      roof: ["M-44,-72 L-30,-92 H30 L44,-72 Z", "M-44,-32 L-38,-44 H38 L44,-32 Z"],
      windows: [
        "M-27,-51 V-65 H-11 V-51 Z",
        "M11,-51 V-65 H27 V-51 Z",
        "M-30,-9 V-28 H6 V-9 Z",
        "M15,0 V-28 H30 V0 Z",
      ],
    }
    :station => Outline {
      walls: ["M-56,0 V-40 H-16 V-82 H16 V-40 H56 V0 Z"],
      roof: [
        "M-21,-82 L0,-102 L21,-82 Z",
        "M-62,-40 L-52,-54 H-16 V-40 Z",
        "M62,-40 L52,-54 H16 V-40 Z",
      ],
      windows: [
        "M-9,-66 a9,9 0 1 0 18,0 a9,9 0 1 0 -18,0 Z",
        "M-10,0 V-24 Q0,-38 10,-24 V0 Z",
        "M-46,-13 V-30 H-26 V-13 Z",
        "M26,-13 V-30 H46 V-13 Z",
      ],
    }
    :pier => Outline {
      walls: ["M-44,0 V-34 H-10 V0 Z", "M36,-14 V-78 L62,-14 Z", "M32,-14 V-62 L12,-14 Z"],
      roof: ["M-50,-34 L-27,-54 L-4,-34 Z", "M8,-11 H66 L58,0 H16 Z"],
      windows: ["M-34,-13 V-26 H-20 V-13 Z"],
    }
  }
}

pub view Building(place: Place) {
  parts = outline(place)

  <path class="walls" d={parts.walls.join(" ")}/>
  <path class="roof {place.name}" d={parts.roof.join(" ")}/>
  <path class="windows" d={parts.windows.join(" ")}/>
  <text y="41">{place.title}</text>
}
