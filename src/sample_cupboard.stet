// The invented members and belongings that sample.stet loads.
import ./state { Detail, Kind, Place, Title, UserName }

pub table Rower | full_name: UserName {
  priya         | "Priya Nair"
  tom           | "Tom Ashworth"
  ines          | "Inês Carvalho"
  kofi          | "Kofi Mensah"
  hattie        | "Hattie Lowe"
  jonas         | "Jonas Berg"
  mei           | "Mei Tanaka"
  owen          | "Owen Pryce"
  sal           | "Sal Romano"
  bea           | "Bea Okafor"
  dmitri        | "Dmitri Volkov"
  ruth          | "Ruth Calloway"
}

pub data Find {
  title: Title,
  kind: Kind,
  place: Place,
  days_ago: Int,
  detail: Detail,
  entrants: List<Rower>,
}

pub const finds: List<Find> = [
  Find {
    title: "Black fleece gilet, M",
    kind: :clothing,
    place: "Clubhouse bar",
    days_ago: 104,
    detail: "A cloakroom ticket in the pocket",
    entrants: [:tom, :hattie, :mei, :owen, :bea],
  },
  Find {
    title: "Enamel regatta mug",
    kind: :flask,
    place: "Kitchen",
    days_ago: 81,
    detail: "A chip under the handle",
    entrants: [:kofi, :tom, :ruth],
  },
  Find {
    title: "Rechargeable bow light",
    kind: :gadget,
    place: "Sculling bay",
    days_ago: 58,
    detail: "The charging flap is missing",
    entrants: [:jonas, :sal, :hattie, :priya],
  },
  Find {
    title: "Navy splash jacket, L",
    kind: :clothing,
    place: "Men's changing room",
    days_ago: 96,
    detail: "The left cuff is mended with orange thread",
    entrants: [:tom, :kofi, :jonas, :owen, :sal, :dmitri, :priya, :bea, :ruth],
  },
  Find {
    title: "Green steel flask",
    kind: :flask,
    place: "Coaching launch",
    days_ago: 73,
    detail: "A heron sticker on the base",
    entrants: [:hattie, :mei, :ruth, :sal],
  },
  Find {
    title: "Mirrored sunglasses",
    kind: :eyewear,
    place: "Landing stage",
    days_ago: 61,
    detail: "Tooth marks on the right arm",
    entrants: [:priya, :ines, :tom, :bea, :mei, :kofi, :hattie],
  },
  Find {
    title: "Pair of red pogies",
    kind: :clothing,
    place: "Blade rack",
    days_ago: 44,
    detail: "BOW and STROKE are inked inside",
    entrants: [:ines, :ruth, :dmitri],
  },
  Find {
    title: "Yellow dry bag, 10 L",
    kind: :bag,
    place: "Boat trailer",
    days_ago: 128,
    detail: "It holds a lane 4 bow number",
    entrants: [:owen, :jonas, :bea, :ines, :sal],
  },
  Find {
    title: "Rigger jigger",
    kind: :tool,
    place: "Under the trestles",
    days_ago: 35,
    detail: "Pink nail polish on the 10 mm end",
    entrants: [:dmitri],
  },
  Find {
    title: "Rubber boots, size 6",
    kind: :footwear,
    place: "Slipway",
    days_ago: 152,
    detail: "One has a sheepskin insole",
    entrants: [],
  },
  Find {
    title: "Stroke-rate stopwatch",
    kind: :gadget,
    place: "Erg room",
    days_ago: 19,
    detail: "Its lanyard is a shoelace, knotted three times",
    entrants: [:mei, :kofi, :priya, :jonas, :hattie, :owen],
  },
  Find {
    title: "Striped bobble hat",
    kind: :clothing,
    place: "Balcony",
    days_ago: 9,
    detail: "The label says Knitted by Nan",
    entrants: [:bea, :tom],
  },
]

// Each has an item's number, its claimant and what they said.
pub const claims: List<(Int, Rower, Detail)> = [
  (5, :ines, "There's a sticker of a gray bird underneath, half peeled off."),
  (6, :owen, "My puppy chewed one of the arms. The right one, I think."),
  (6, :dmitri, "Mine have a scratch across the left lens."),
]
