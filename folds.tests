import ./ledger { Ledger }
import ./lineups { line_up }
import ./placements { Request }
import ./rules { Class }
import ./samples { made_by, piecer, sample_rules }

// Small and Large fold into Open. Each row enters another quilt by Ann, a beginner, in the class
// that's given. Returns where each ends up.
fn classes_after(asked: [Str]) -> List<Text> {
  open = Class { name: "Open", skill: :piecing, divisions: ["Beginner"] }
  var ledger = Ledger(Rules {
    ..sample_rules(),
    classes: [
      Class { ..open, name: "Small", fold_into: "Open" },
      open,
      Class { ..open, name: "Large", fold_into: "Open" },
    ],
  })

  var requests = List<Request>()
  for line, class in asked {
    ledger.add_quilt(made_by([piecer("Ann")], id: "Q{line}"))
    requests.push(Request { line, quilt: "Q{line}", class })
  }

  line_up(ledger, requests).decisions.map(decision => {
    placement = decision.placement() else panic("every class is open to Ann")
    expect not placement.is_moved()
    placement.class.name + (placement.folded_from.map(from => " from {from.name}") else "")
  })
}

test "a thin class is folded, even into an empty one, and a class with enough entrants isn't" {
  size = each(0..=4)
  expect classes_after(List.filled(size, "Small"))
    == List.filled(size, if size < 3 { "Open from Small" } else { "Small" })
}

test "each class is folded or not by its own size, whatever the others hold" {
  expect classes_after(["Large", "Small", "Open", "Small", "Large"])
    == ["Open from Large", "Open from Small", "Open", "Open from Small", "Open from Large"]
  expect classes_after(["Large", "Open", "Large", "Small", "Open", "Large", "Open"])
    == ["Large", "Open", "Large", "Open from Small", "Open", "Large", "Open"]
}
