// Draws runs for the tests, and writes them out in the notation.
import ./model { Job, Leg, Millimetres, Small, Way, in_metres }

// With whole metres a run often meets itself exactly, and with nearly whole ones it just misses.
pub type Sizing = whole | nearly_whole | free

const nudges = [0, 1, -1, 49, -49, 50, -50, 51, -51]

pub data AnySize { metres: Small, nudge: u8, free: Millimetres }

pub fn AnySize.under(self, sizing: Sizing) -> Millimetres {
  match sizing {
    :whole => 1000 * @metres
    :nearly_whole => 1000 * @metres + nudges[Int(@nudge) % nudges.size]
    :free => @free
  }
}

pub data AnyLeg { length: AnySize, lift_count: Small, left_out: Small?, then: Way }

pub fn AnyLeg.under(self, sizing: Sizing) -> Leg {
  below = @left_out else 0
  Leg { length: @length.under(sizing), lowest: below + 1, top: below + @lift_count, then: @then }
}

// A path that ends facing backward comes home if it's repeated, though it may cross itself.
pub fn half_way_round(legs: [AnyLeg], filler: AnyLeg, way: Way, start: u8) -> List<AnyLeg> {
  var path = copy legs
  while (path.count(leg => leg.then == :left) - path.count(leg => leg.then == :right)).floor_mod(4)
      != 2 {
    path.push(AnyLeg { ..filler, then: way })
  }

  first = Int(start) % path.size
  path[first..] + path[..first]
}

pub fn written_legs(legs: [Leg]) -> Text {
  legs
    .map(leg => {
      turn = match leg.then {
        :straight => ""
        :left => " L"
        :right => " R"
      }

      from = if leg.lowest == 1 { "" } else { "{leg.lowest}-" }
      "{in_metres(leg.length)}@{from}{leg.top}{turn}"
    })
    .join(" ")
}

pub fn written_settings(job: Job) -> Text {
  sizes = "width {in_metres(job.width)} lift-height {in_metres(job.lift_height)}"
  if job.stock.is_empty() { return sizes }
  "{sizes} stock ({job.stock.map(length => in_metres(length)).join(" ")})"
}
