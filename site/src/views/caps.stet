// The small drawn caps. Ten of them stand for the fresh average, so a row shows at a glance how far
// a flush fell short of it.
import ../rules/batch { Variety }
import ../rules/flush { Score }
import ../rules/outlook { percent_of_fresh }

const caps_when_fresh = 10
const max_caps = 13
const cap_spacing = 22

// Until there's a fresh average, ten caps stand for this score.
pub const stand_in_average: Score = 50.0

// Any harvest at all gets one cap.
fn caps_for(score: Score, fresh: Score?) -> Int {
  percent = percent_of_fresh(score, fresh else stand_in_average) else return 1
  ((percent * caps_when_fresh + 50) / 100).clamp(1, max_caps)
}

expect caps_for(17.6, 40.0) == 4 and caps_for(18.0, 40.0) == 5
expect caps_for(0.1, 40.0) == 1 and caps_for(900.0, 40.0) == 13
expect caps_for(20.0, none) == 4

// A flush with no score yet is drawn as ten empty outlines.
pub view CapRow(variety: Variety, score: Score?, fresh: Score?) {
  live count = score.map(it => caps_for(it, fresh)) else 0

  <svg
    class="caps wash-{variety.name}"
    viewBox="0 0 {max_caps * cap_spacing + 6} 26"
    aria-hidden="true"
  >
    for place in 0..max(@count, caps_when_fresh) {
      // The caps past the mark make way for it, and each leans its own way, as if drawn by hand.
      x = place * cap_spacing + if place < caps_when_fresh { 0 } else { 4 }
      <g transform="translate({x} 1) rotate({place * 7 % 5 * 2 - 4} 11 22)">
        if place < @count { <Cap/> } else { <path class="missing" d={cap_outline}/> }
      </g>
    }
    if fresh is not none {
      <path class="mark" d="M{caps_when_fresh * cap_spacing + 2} 0v26"/>
    }
  </svg>
}

const cap_outline = "M9 22C10 16 7 13 2 9.5C1 5 7 2.5 12 3C17 2.5 22 5 20.5 9C15 13 12.5 16 12.5 22"

view Cap() {
  <g class="cap">
    <path class="stem" d="M9 22C10 16 7 13 2.5 9.5L20 8.5C15 13 12.5 16 12.5 22Z"/>
    <path class="gills" d="M10 17Q9 13 6 11M11 17V11M12 16Q13 12.5 16 10"/>
    <path
      class="top"
      d="M1.5 8.5C2 4.5 7 2.5 12 3C17 2.5 21 5 21 8C18.5 10.5 15 9 12 10C8 11.3 4 11 1.5 8.5Z"
    />
  </g>
}
