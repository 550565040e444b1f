// The floors of the mill, from the easiest to the hardest.
import ./floor { Floor }

pub const floors: List<Floor> = [
  Floor(
    "The Winding Shed",
    "Give each bobbin a combination of its own.\nTwo bells together count as a new sound.",
    kind: :sound,
    limits: [2, 3, 2],
    reaches: "AB AB ABC BC BC",
  ),
  Floor(
    "The Carding Room",
    "Three bells make only seven combinations.\nStart with the bobbins that have the least reach.",
    kind: :sound,
    limits: [4, 4, 4],
    reaches: "AB A ABC AC AB BC AC",
  ),
  Floor(
    "The Roving Gallery",
    "Cords are scarce here.\n"
      + "Ten bobbins need at least sixteen, and the bells can carry only seventeen.",
    kind: :sound,
    limits: [4, 4, 5, 4],
    reaches: "A AB ABC ABD AD BC BD BCD CD D",
  ),
  Floor(
    "The Long Room",
    "Eighteen bobbins share five bells.\nEvery cord that you waste will be missed at the far end.",
    kind: :sound,
    limits: [6, 6, 7, 8, 7],
    reaches: "A AB AC ABC ABCD ABCE C BD BCD ABDE BCE CD BE BCDE BCDE D CE E",
  ),
  Floor(
    "The Damp Cellar",
    "Rust has set in. AB and AC can now both ring just A, and ABC can pass for AB.",
    kind: :rusty,
    limits: [3, 3, 3, 3, 4, 4],
    reaches: "AB ABCD ABCE ADF BCF BDEF EF",
  ),
  Floor(
    "The Dye House",
    "Two bobbins are safe together if one of them has two bells that the other lacks.",
    kind: :rusty,
    limits: [5, 5, 5, 5, 5, 5],
    reaches: "ABC ABE ABCDE CD BCDE ABDEF BCDF ACDEF BCDEF BDEF",
  ),
  Floor(
    "The Mule Loft",
    "Pairs are cheap, but no two pairs can share a bell. Some bobbins will need four.",
    kind: :rusty,
    limits: [6, 6, 6, 6, 5, 7, 6],
    reaches: "ABE BCD ABDE ABCDE ABCG ABDEF BF ABDFG BCDEG CDEF BCEFG CDG CDEFG",
  ),
  Floor(
    "The Great Hall",
    "Twenty bobbins, eight rusty bells, and not one cord to spare.",
    kind: :rusty,
    limits: [8, 9, 7, 8, 8, 8, 8, 8],
    reaches: "BC ABDE ABCDE BCDE ABDG ADF BCDF ABDFH BCDFG ACDFH "
      + "CDEF BCEFG ADEFG BCDFH ABFGH CDEFH BCFGH BEFH CEFGH FG",
  ),
]
