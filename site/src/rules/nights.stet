// The sixteen roofs of the story.
import ./plan { Plan }
import ./roof { Point }

// The light decides how much of the safe region the chart shows.
pub table Light | title: Str   | effect: Str {
  moon          | "Moonlight"  | "The whole safe region shows."
  lantern       | "Lantern"    | "The safe region shows only near your line."
  dark          | "Pitch dark" | "The safe region is hidden, so read the roof."
}

pub data Night { key number: Int, name: Text, story: Text, light: Light, plan: Plan }

// The check runs as the page is built, so a roof without a route could never reach the list.
pub const offered: List<Night> = written.filter(night => has_route(night.plan))

pub fn numbered(number: Int) -> Night? { offered.first_where(night => night.number == number) }

pub fn after(number: Int) -> Night? { offered.first_where(night => night.number > number) }

fn has_route(plan: Plan) -> Bool { plan.checked() is not none }

const written: List<Night> = [
  Night {
    number: 1,
    name: "The Gatehouse",
    story: "Pip broke out in the west and Bruno in the east, with one rope between them.",
    light: :moon,
    plan: Plan([(17, 40), (29, 14)], [(22, 16)], 7),
  },
  Night {
    number: 2,
    name: "The Chapel",
    story: "“I went back for you,” said Bruno. “Now it’s your turn.”",
    light: :moon,
    plan: Plan([(13, 30), (24, 8)], [(19, 50), (31, 24)], 6),
  },
  Night {
    number: 3,
    name: "The Battlements",
    story: "On a level ledge, one could stroll while the other caught a breath.",
    light: :moon,
    plan: Plan(
      [(4, 26), (12, 26), (16, 6), (24, 6), (30, 46), (40, 46)],
      [(10, 38), (20, 38), (27, 16), (34, 16)],
      6,
    ),
  },
  Night {
    number: 4,
    name: "The Twin Spires",
    story: "Some nights, the only way up was for both of them to go backward.",
    light: :moon,
    plan: Plan([(14, 52), (28, 6)], [(14, 39), (25, 19)], 5),
  },
  Night {
    number: 5,
    name: "The Kitchens",
    story: "Then a cloud took the moon, and Pip lit a stub of candle.",
    light: :lantern,
    plan: Plan([(10, 26), (18, 6), (30, 50), (38, 30)], [(17, 40), (28, 16)], 6),
  },
  Night {
    number: 6,
    name: "The Old Gutter",
    story: "“We’ve been down here already,” said Bruno. “I know,” said Pip.",
    light: :lantern,
    plan: Plan([(7, 33), (14, 13), (22, 46), (33, -6)], [(6, -3), (19, 34), (29, 12)], 5),
  },
  Night {
    number: 7,
    name: "The Observatory",
    story: "The astronomer’s spires stood higher than the balloon itself.",
    light: :lantern,
    plan: Plan(
      [(8, 30), (15, 10), (29, 65), (40, 42)],
      [(12, 44), (21, 22), (35, 62), (43, 48)],
      5,
    ),
  },
  Night {
    number: 8,
    name: "The Dragon’s Back",
    story: "Nobody knew who had built it, but they had clearly hated climbers.",
    light: :lantern,
    plan: Plan(
      [(7, 28), (13, 8), (21, 43), (28, 18), (36, 56), (42, 36)],
      [(9, 36), (17, 14), (27, 49), (36, 1)],
      5,
    ),
  },
  Night {
    number: 9,
    name: "The Dovecote",
    story: "The candle went out. From here on, they would have to go by feel.",
    light: :dark,
    plan: Plan([(20, 22)], [(17, 44), (30, 14)], 8),
  },
  Night {
    number: 10,
    name: "The Armory",
    story: "“Are you going up or down?” whispered Pip. “Yes,” said Bruno.",
    light: :dark,
    plan: Plan([(12, 48), (20, 48), (31, 22)], [(13, 32), (25, 6)], 7),
  },
  Night {
    number: 11,
    name: "The Crooked Keep",
    story: "Every stair in it led somewhere else, and so did the roof.",
    light: :dark,
    plan: Plan([(12, 38), (22, 18), (32, 46), (39, 46)], [(15, 54), (30, 4)], 6),
  },
  Night {
    number: 12,
    name: "The Crown",
    story: "From the top they could smell the sea. Far below, somebody was fetching chains.",
    light: :dark,
    plan: Plan(
      [(11, 55), (22, 4), (31, 37), (38, 21)],
      [(10, 46), (20, 12), (31, 52), (40, 32)],
      5,
    ),
  },
  Night {
    number: 13,
    name: "The Smithy",
    story: "The balloon was chained, and the lock took two. “Lucky there’s two of us,” said Pip.",
    light: :moon,
    plan: Plan([(14, 44), (28, 12)], [(17, 42), (31, 14)], 6, locks: [
      Point { across: 166, up: 414 },
    ]),
  },
  Night {
    number: 14,
    name: "The Bell Towers",
    story: "“We always walk past the side turnings,” said Bruno. “Not tonight,” said Pip.",
    light: :moon,
    plan: Plan(
      [(12, 50), (23, 8), (32, 36), (39, 20)],
      [(10, 34), (19, 18), (28, 52), (38, 6)],
      6,
      locks: [Point { across: 371, up: 52 }, Point { across: 135, up: 452 }],
    ),
  },
  Night {
    number: 15,
    name: "The Treasury",
    story: "Pip found one more inch of candle, and Bruno found two more locks.",
    light: :lantern,
    plan: Plan(
      [(10, 36), (19, 10), (30, 54), (39, 28)],
      [(11, 52), (22, 26), (30, 38), (38, 8)],
      5,
      locks: [Point { across: 105, up: 190 }, Point { across: 385, up: 283 }],
    ),
  },
  Night {
    number: 16,
    name: "The Sea Wall",
    story: "Three locks and one roof were left. Beyond them lay the sea, and breakfast.",
    light: :dark,
    plan: Plan(
      [(9, 46), (20, 0), (31, 34), (39, 16)],
      [(12, 32), (23, 14), (34, 48), (41, 30)],
      5,
      locks: [
        Point { across: 115, up: 432 },
        Point { across: 320, up: 258 },
        Point { across: 368, up: 58 },
      ],
    ),
  },
]
