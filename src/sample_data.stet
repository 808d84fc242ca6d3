// The invented club that the coordinator can load to try the roster.
import ../share/duty { Duty }
import ../share/nest { Caps, Name, ShiftHour, WatchPoint }
import ./state { DirectionsText, NoteText, UserName }

pub const people: List<(Duty, List<UserName>)> = [
  (
    :warden,
    [
      "Morag Innes", "Tom Okafor", "Helen Pryce", "Iain Baird", "Priya Nair", "Colin Frost",
      "Ruth Adler", "Dai Morgan", "Fiona Lowe", "Sam Whitlock",
    ],
  ),
  (
    :recorder,
    [
      "Alice Chen", "Ben Harker", "Nadia Aziz", "Owen Teague", "Grace Mbeki", "Peter Voss",
      "Una Doyle", "Hugh Sayer",
    ],
  ),
  (:learner, ["Ellie Marsh", "Josh Kerr", "Mina Sato", "Leo Duarte"]),
]

// Its days are counted from the day that it's loaded. `popularity` is out of 100.
pub data SampleNest {
  name: Name,
  species: Name,
  season: (Int, Int),
  hours: (ShiftHour, ShiftHour),
  breeding: List<Int>,
  points: List<WatchPoint>,
  popularity: Int,
  directions: DirectionsText,
}

pub const nests: List<SampleNest> = [
  SampleNest {
    name: "Site Alder",
    species: "Osprey",
    season: (-42, 63),
    hours: (0, 24),
    breeding: [-34],
    points: [
      WatchPoint {
        name: "Forward hide",
        caps: Caps { courtship: 4, eggs: 3, chicks: 2, fledged: 5 },
      },
      WatchPoint {
        name: "Outer post",
        caps: Caps { courtship: 2, eggs: 2, chicks: 4, fledged: 0 },
      },
    ],
    popularity: 96,
    directions: """
      Park behind the old sawmill at Invercraig, out of sight of the road.
      The forestry gate's padlock is 4172. The outer post is just inside it.
      For the forward hide, follow the deer fence for 600 m to the split pine.
      """,
  },
  SampleNest {
    name: "Site Bracken",
    species: "Hen harrier",
    season: (-14, 77),
    hours: (6, 21),
    breeding: [],
    points: [
      WatchPoint { name: "Caravan", caps: Caps { courtship: 5, eggs: 2, chicks: 3, fledged: 6 } },
    ],
    popularity: 98,
    directions: """
      Leave the moor road at the second cattle grid above Harthope.
      Walk up the keeper's track for 20 minutes, and stay below the skyline.
      The caravan is in the sheepfold, and its key is under the gas bottle.
      """,
  },
  SampleNest {
    name: "Site Campion",
    species: "Peregrine",
    season: (-63, 42),
    hours: (6, 18),
    breeding: [-45, -13],
    points: [
      WatchPoint { name: "Viewpoint", caps: Caps { courtship: 3, eggs: 2, chicks: 4, fledged: 2 } },
    ],
    popularity: 90,
    directions: """
      Take the lane behind St Wenna's church to Polgarth quarry.
      Go left at the weighbridge, and up the steps to the green screen.
      """,
  },
]

pub const notes: List<NoteText> = [
  "Both birds in view for most of the watch. The male brought food twice.",
  "Two walkers with a loose dog turned back when I asked. The birds didn't leave.",
  "Crows were mobbing for ten minutes, and the female saw them off. Otherwise quiet.",
  "The radio battery is low, and the spare is charging. Please swap them when you arrive.",
  "A grey van stopped twice and drove on. I've put its number in the log book.",
]
