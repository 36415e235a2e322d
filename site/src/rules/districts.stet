// The town's districts, from the easiest to the hardest. Each is laid out in a space 1200 inches
// wide and 720 high, with the street near the top. A junction's `y` is that of its floor.
// Retuning one changes the jobs that players have saved there, and districts.tests says so.
import ./flush { Plan }
import ./job { Contract, District }
import ./sewer { Junction }
import ./survey { Reach, survey }

pub const districts: List<District> = [
  mudlark_lane(),
  pudding_row(),
  tanners_loop(),
  bath_street(),
  sextons_close(),
  grand_collector(),
]

fn mudlark_lane() -> District {
  (sewer, silt) = survey(
    [
      Junction { x: 150, y: 300 },
      Junction { x: 520, y: 360 },
      Junction { x: 1040, y: 460, site: :trap },
      Junction { x: 790, y: 590, site: :spill(:cellar) },
    ],
    [
      Reach { from: 0, to: 1, bore: :wide, depth: 7, drift: 14 },
      Reach { from: 1, to: 2, bore: :wide, depth: 7, drift: 18 },
      Reach { from: 1, to: 3, bore: :narrow, depth: 2 },
    ],
  )

  District {
    name: "Mudlark Lane",
    story: "One good wide tunnel, and one drain into the vintner's cellar. A ball that nearly fills the tunnel cleans it best, if there's enough water behind it.",
    sewer,
    silt,
    entrances: [0],
    contract: Contract { flushes: 3, quota: 300, spill_limit: 20, water_limit: 70 },
    foremans_job: [Plan { ball: :duchess, entrance: 0, barrels: 65 }],
  }
}

fn pudding_row() -> District {
  (sewer, silt) = survey(
    [
      Junction { x: 150, y: 290 },
      Junction { x: 490, y: 340 },
      Junction { x: 790, y: 410 },
      Junction { x: 1040, y: 520, site: :trap },
      Junction { x: 700, y: 590, site: :spill(:bakery) },
    ],
    [
      Reach { from: 0, to: 1, bore: :wide, depth: 9, drift: 12 },
      Reach { from: 1, to: 2, bore: :medium, depth: 8, drift: 10 },
      Reach { from: 2, to: 3, bore: :medium, depth: 6 },
      Reach { from: 1, to: 4, bore: :narrow, depth: 3 },
    ],
  )

  District {
    name: "Pudding Row",
    story: "The tunnel narrows halfway. The Duchess will wedge there, and the Terrier is small enough to visit the baker.",
    sewer,
    silt,
    entrances: [0, 1],
    contract: Contract { flushes: 3, quota: 280, spill_limit: 15, water_limit: 80 },
    foremans_job: [
      Plan { ball: :duchess, entrance: 0, barrels: 25 },
      Plan { ball: :bulldog, entrance: 1, barrels: 40 },
    ],
  }
}

fn tanners_loop() -> District {
  (sewer, silt) = survey(
    [
      Junction { x: 150, y: 280 },
      Junction { x: 290, y: 300 },
      Junction { x: 660, y: 340 },
      Junction { x: 530, y: 520 },
      Junction { x: 910, y: 560 },
      Junction { x: 1050, y: 590, site: :trap },
      Junction { x: 960, y: 370, site: :spill(:well) },
    ],
    [
      Reach { from: 0, to: 1, bore: :wide, depth: 4 },
      Reach { from: 1, to: 2, bore: :wide, depth: 9, drift: 12 },
      Reach { from: 1, to: 3, bore: :narrow, depth: 8 },
      Reach { from: 2, to: 4, bore: :wide, depth: 6 },
      Reach { from: 2, to: 6, bore: :narrow, depth: 2 },
      Reach { from: 3, to: 4, bore: :narrow, depth: 10, drift: 10 },
      Reach { from: 4, to: 5, bore: :wide, depth: 5 },
    ],
  )

  District {
    name: "Tanners' Loop",
    story: "There are two ways round, and both are foul. Each ball finds its own, and whatever one washes into the other way is left for the next.",
    sewer,
    silt,
    entrances: [0, 2],
    contract: Contract { flushes: 3, quota: 600, spill_limit: 15, water_limit: 130 },
    foremans_job: [
      Plan { ball: :terrier, entrance: 0, barrels: 55 },
      Plan { ball: :duchess, entrance: 0, barrels: 70 },
    ],
  }
}

fn bath_street() -> District {
  (sewer, silt) = survey(
    [
      Junction { x: 150, y: 280 },
      Junction { x: 270, y: 440 },
      Junction { x: 540, y: 320 },
      Junction { x: 500, y: 470 },
      Junction { x: 820, y: 500 },
      Junction { x: 1050, y: 540, site: :trap },
      Junction { x: 700, y: 620, site: :spill(:baths) },
    ],
    [
      Reach { from: 0, to: 2, bore: :narrow, depth: 8, drift: 8 },
      Reach { from: 2, to: 4, bore: :medium, depth: 8 },
      Reach { from: 1, to: 3, bore: :medium, depth: 12, drift: 12 },
      Reach { from: 3, to: 4, bore: :medium, depth: 7 },
      Reach { from: 3, to: 6, bore: :narrow, depth: 1 },
      Reach { from: 4, to: 5, bore: :wide, depth: 10, drift: 16 },
    ],
  )

  District {
    name: "Bath Street",
    story: "Two sewers feed one wide main. Whatever a small ball drops there, a larger one can gather up afterward.",
    sewer,
    silt,
    entrances: [0, 1, 4],
    contract: Contract { flushes: 3, quota: 590, spill_limit: 40, water_limit: 135 },
    foremans_job: [
      Plan { ball: :terrier, entrance: 0, barrels: 55 },
      Plan { ball: :bulldog, entrance: 1, barrels: 45 },
      Plan { ball: :duchess, entrance: 4, barrels: 25 },
    ],
  }
}

fn sextons_close() -> District {
  (sewer, silt) = survey(
    [
      Junction { x: 150, y: 290 },
      Junction { x: 430, y: 320 },
      Junction { x: 740, y: 390 },
      Junction { x: 1040, y: 430, site: :trap },
      Junction { x: 930, y: 600, site: :spill(:crypt) },
    ],
    [
      Reach { from: 0, to: 1, bore: :wide, depth: 12, drift: 10 },
      Reach { from: 1, to: 2, bore: :wide, depth: 8 },
      Reach { from: 2, to: 3, bore: :wide, depth: 9, drift: 10 },
      Reach { from: 1, to: 4, bore: :wide, depth: 8, drift: 10 },
    ],
  )

  District {
    name: "Sexton's Close",
    story: "Every ball fits the steep tunnel to the crypt. But a ball that runs out of water leaves its bank behind, and a choked tunnel flows weakly.",
    sewer,
    silt,
    entrances: [0],
    contract: Contract { flushes: 3, quota: 350, spill_limit: 20, water_limit: 115 },
    foremans_job: [
      Plan { ball: :duchess, entrance: 0, barrels: 40 },
      Plan { ball: :duchess, entrance: 0, barrels: 60 },
    ],
  }
}

fn grand_collector() -> District {
  (sewer, silt) = survey(
    [
      Junction { x: 140, y: 270 },
      Junction { x: 330, y: 290 },
      Junction { x: 220, y: 480 },
      Junction { x: 660, y: 310 },
      Junction { x: 560, y: 500 },
      Junction { x: 890, y: 530 },
      Junction { x: 1050, y: 560, site: :trap },
      Junction { x: 950, y: 350, site: :spill(:bakery) },
      Junction { x: 740, y: 630, site: :spill(:cellar) },
    ],
    [
      Reach { from: 0, to: 1, bore: :wide, depth: 8 },
      Reach { from: 1, to: 3, bore: :wide, depth: 10, drift: 14 },
      Reach { from: 1, to: 4, bore: :medium, depth: 9 },
      Reach { from: 2, to: 4, bore: :narrow, depth: 10, drift: 8 },
      Reach { from: 3, to: 5, bore: :medium, depth: 7 },
      Reach { from: 3, to: 7, bore: :narrow, depth: 2 },
      Reach { from: 4, to: 5, bore: :medium, depth: 9, drift: 10 },
      Reach { from: 4, to: 8, bore: :narrow, depth: 4 },
      Reach { from: 5, to: 6, bore: :wide, depth: 8 },
    ],
  )

  District {
    name: "The Grand Collector",
    story: "Half the town drains through here, and nobody has cleaned it since the coronation. You have four flushes, and the order matters.",
    sewer,
    silt,
    entrances: [0, 2, 3],
    contract: Contract { flushes: 4, quota: 550, spill_limit: 65, water_limit: 180 },
    foremans_job: [
      Plan { ball: :duchess, entrance: 0, barrels: 35 },
      Plan { ball: :bulldog, entrance: 3, barrels: 25 },
      Plan { ball: :bulldog, entrance: 0, barrels: 75 },
    ],
    earlier_quota: 600,
  }
}
