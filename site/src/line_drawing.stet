// The water line from the street to the house, seen from the side, with its bad stretch marked.
import ../../share/terms { Stretch }
import ../../share/wording { stretch_text }

// Where the line begins in the drawing, and how wide it is.
const line_left = 40
const line_width = 280

fn x_at(feet: Int, stretch: Stretch) -> Int { line_left + line_width * feet / stretch.length }

pub view LineDrawing(stretch: Stretch) {
  live left = x_at(stretch.start, stretch)
  live width = max(3, x_at(stretch.end, stretch) - @left)  // A short stretch still has to show.

  // This keeps it off the street and the house.
  live label_x = (@left + @width / 2).clamp(105, 245)

  <svg
    class="line-drawing"
    viewBox="0 0 380 132"
    role="img"
    aria-label="The bad stretch is {stretch_text(stretch)}"
  >
    <rect class="soil" x="0" y="62" width="380" height="70"/>
    <rect class="grass" x="54" y="59" width="326" height="5"/>
    <rect class="road" x="0" y="59" width="54" height="9"/>
    <path class="house" d="M312 60V30l30-22 30 22v30z"/>
    <rect class="door" x="335" y="38" width="14" height="22"/>
    <rect class="trench" x={@left} y="59" width={@width} height="45"/>
    <path class="pipe" d="M40 92H320V62"/>
    <circle class="main" cx="30" cy="92" r="10"/>
    <rect class="bad" x={@left} y="86" width={@width} height="12" rx="2"/>
    <text class="stretch" x={@label_x} y="48">"{stretch.start}–{stretch.end} ft"</text>
    <text x="28" y="123">"Street"</text>
    <text x="180" y="123">"{stretch.end - stretch.start} ft bad, of {stretch.length} ft"</text>
    <text x="342" y="123">"House"</text>
  </svg>
}
