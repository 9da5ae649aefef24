// Values and helpers that several modules' tests share.
import ./contests { Award }
import ./ledger { Ledger }
import ./placements { Decision }
import ./quilts { Description, Maker, Role }
import ./rules { Class, Division, Positive, Ribbon, Rules, Skill }

pub fn sample_rules() -> Rules {
  Rules {
    year: 2027,
    divisions: [
      Division { name: "Beginner" },
      Division { name: "Intermediate", wins: 2 },
      Division { name: "Advanced", wins: 4 },
      Division { name: "Professional", paid_work: true },
    ],
    classes: [
      Class { name: "Beginner piecing", skill: :piecing, divisions: ["Beginner"] },
      Class { name: "Senior piecing", skill: :piecing, divisions: ["Intermediate", "Advanced"] },
      Class { name: "Beginner stitching", skill: :stitching, divisions: ["Beginner"] },
      Class { name: "Professional stitching", skill: :stitching, divisions: ["Professional"] },
    ],
    winning_places: 1,
    min_entrants: 3,
    retire_after_wins: 3,
    thin_wins_retire: true,
    max_age: 5,
  }
}

pub fn blue(skill: Skill, entrants: Positive = 8) -> Ribbon { Ribbon { skill, place: 1, entrants } }

pub fn piecer(name: Str) -> Maker { Maker { name, skill: :piecing } }

pub fn stitcher(name: Str, is_paid: Bool = false) -> Maker {
  Maker { name, skill: :stitching, is_paid }
}

pub fn made_by(makers: [Maker], id: Str = "Q1") -> Description {
  Description { id, name: "Harvest Star", finished: 2024, makers: copy makers }
}

pub fn piecing(name: Str) -> Role { piecer(name).role() }

pub fn stitching(name: Str) -> Role { stitcher(name).role() }

pub fn award(quilt: Str, ribbon: Ribbon, class: Str = "Class") -> Award {
  Award { quilt, year: 2025, fair: "State Fair", class, ribbon }
}

// In piecing, Ann is Intermediate with 3 wins and Bea is a Beginner with 1. Both are Beginners in
// stitching. Q1 has retired, Q2 has won once, and Q3, which they pieced together, hasn't won.
pub fn sample_ledger() -> Ledger {
  var ledger = Ledger(sample_rules())
  ledger.add_quilt(made_by([piecer("Ann"), stitcher("Ann")], id: "Q1"))
  ledger.add_quilt(made_by([piecer("Bea")], id: "Q2"))
  ledger.add_quilt(made_by([piecer("Bea"), piecer("Ann"), stitcher("Bea")], id: "Q3"))
  for n in 0..3 { ledger.add_award(award("Q1", blue(:piecing), "Class {n}")) }
  ledger.add_award(award("Q2", blue(:piecing)))
  ledger
}

// Returns the class that each row was placed in, before any folding, or the reason that it has
// none.
pub fn outcomes_of(decisions: [Decision]) -> List<Text> {
  decisions.map(decision => match decision.outcome {
    :placed(placement) => "{placement.id} in {placement.before_folding().name}"
    :turned_away(reason) => "{reason}"
  })
}

pub const example_rules: Str = embed "example/rules.json"
pub const example_quilts: Str = embed "example/quilts.csv"
pub const example_ribbons: Str = embed "example/ribbons.csv"
pub const example_entries: Str = embed "example/entries.csv"
