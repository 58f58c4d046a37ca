// Rides 1 to 7, which were made by hand, from the gentlest to the hardest. carousel.stet says what
// a plan's marks mean. Rings count from 0 here, and from 1 on the screen and in the advice.
import ./gears { Gear, Lever }
import ./ride { Design, Ride }

pub const count = 7

pub const all: [Ride; count] = [
  Ride {
    name: "The Loose Bolt",
    advice: "Gather both plumes, then be on a gold place as the tune ends. After each step the "
      + "rings turn, so wait for the floor to come to you.",
    par: 6,
    design: Design {
      tune: "11556654433221",
      paces: [1, 2, 1, 2, 1, 3, 1],
      plan: [
        "@...............",
        "....__......__..",
        ".1.__...__....__",
        "___.....___.....",
        "_..__2.__..__.._",
        "....__......__..",
        "H.......h.h.h.h.",
      ],
    },
  },
  Ride {
    name: "Brass Poles",
    advice: "Step at a brass pole and she swings round it to the place beyond. Poles in a line "
      + "carry her past them all.",
    par: 8,
    design: Design {
      tune: "1358653246875321",
      paces: [1, 2, 3, 1, 2, 3, 1],
      plan: [
        "@.|...|...|...|.",
        "_|.__..__|.__1._",
        "___|___|___|___|",
        ".|__.....|__..2.",
        "__.|..|.__.|..|.",
        "_..__|___..__|__",
        "|h|h|h|h|H|_|_|_",
      ],
    },
  },
  Ride {
    name: "The Backward Horses",
    advice: "The horses are too quick to pass. Stand on lever A and press Enter to reverse their "
      + "ring. When you pull it decides where the gold falls.",
    par: 10,
    design: Design {
      tune: "3345543211233221",
      paces: [2, 1, 2, 1, 3, 1, 2],
      levers: [Lever { gear: Gear { ring: 6, drive: :reversed } }],
      plan: [
        "@..|...|...|...|",
        "..__..__..__..__",
        ".__A1|...__..|..",
        "__|....___|...._",
        "|.__...2|.__....",
        "___|....___|....",
        "H..___..h.h.h.h.",
      ],
    },
  },
  Ride {
    name: "The Missing Floor",
    advice: "From a bench she leaps every gap in her way. Lever A links ring 6 to the quick ring "
      + "at the hub.",
    par: 14,
    design: Design {
      tune: "56543452343455654321",
      paces: [3, 1, 2, 1, 2, 1, 2],
      levers: [Lever { gear: Gear { ring: 5, drive: :along(0) } }],
      plan: [
        "@1n..|....n..|..",
        "__.|..n.__.|..n.",
        "________________",
        "__.|..2n__.|.A.n",
        "|_______|_______",
        "__.n__|__.3n__|.",
        "h|H|_____|h|h|h|",
      ],
    },
  },
  Ride {
    name: "Crossed Teeth",
    advice: "Lever A holds the horses in step with ring 6, so nobody can pass. Lever B would set "
      + "them running backward, if A would let it.",
    par: 15,
    design: Design {
      tune: "86538653467875423121",
      paces: [1, 2, 1, 3, 2, 1, 3],
      levers: [
        Lever { gear: Gear { ring: 6, drive: :along(5) }, is_engaged: true },
        Lever { gear: Gear { ring: 6, drive: :against(1) } },
      ],
      plan: [
        "@|...n...|...n..",
        ".__B|__..__.|__.",
        "n___..|.n___2.|1",
        ".__..|__.__A.|__",
        "._.3n__|._..n__|",
        "__..___|__..___|",
        "H_|___|_h.h.h.h.",
      ],
    },
  },
  Ride {
    name: "Wheels Within Wheels",
    advice: "The horses ride the middle ring, and she may pass on either side. A gear hands on "
      + "whatever is done to the ring that drives it.",
    par: 17,
    design: Design {
      tune: "135135246246357357876531",
      paces: [2, 1, 2, 3, 1, 2, 1],
      levers: [
        Lever { gear: Gear { ring: 1, drive: :reversed } },
        Lever { gear: Gear { ring: 3, drive: :along(1) } },
        Lever { gear: Gear { ring: 4, drive: :against(1) } },
      ],
      plan: [
        "n._.1|__n.__.|__",
        "__.A__|___..__|_",
        "n__|___.n__|___3",
        "H|_.._|_h|h|h|h|",
        "..___|__..___|__",
        ".n__|.__.n__|.__",
        "@n_B.__|.n_C2__|",
      ],
    },
  },
  Ride {
    name: "The Grand Gallop",
    advice: "Five levers, four plumes and the last tune of the night. A lever won't move if it "
      + "would set two gears against each other.",
    par: 19,
    design: Design {
      tune: "1358135886426427531357867858",
      paces: [1, 2, 3, 2, 1, 2, 4],
      levers: [
        Lever { gear: Gear { ring: 2, drive: :reversed } },
        Lever { gear: Gear { ring: 5, drive: :along(2) } },
        Lever { gear: Gear { ring: 6, drive: :along(5) }, is_engaged: true },
        Lever { gear: Gear { ring: 6, drive: :against(2) } },
        Lever { gear: Gear { ring: 5, drive: :reversed }, is_engaged: true },
      ],
      plan: [
        "@.|_n.__..|_n.__",
        ".1__|___..__|___",
        ".n___|A_.n___|._",
        "D_____|2E___n_|B",
        "___.n__|___3n__|",
        "__|__..___|__C._",
        "|h|h|h|H|__4.__h",
      ],
    },
  },
]
