// Draws what an ink prints outside a page's bleed.
import markup
import ../rules/marks { Box, crop_marks, crosses, half_stroke, tile_of }
import ../rules/tiling { Page }
import ./picture { Ink }

// The inks' names go at opposite ends of the bottom margin, so both can be read on the print.
pub fn marks_of(page: Page, ink: Ink, color: Str) -> Html {
  tile = tile_of(page)
  (left, right) = (tile.left + 30, tile.right - 30)
  (x, anchor, name) = if ink == :pink { (left, "start", "Pink") } else { (right, "end", "Blue") }
  """
    <g id="{ink.name}-marks" fill="{color}" font-family="sans-serif" font-size="36">
    {crop_marks(page).map(rect)}
    <g fill="none" stroke="{color}" stroke-width="{2 * half_stroke}">{crosses(page).map(cross)}</g>
    <text x="{left}" y="{tile.top - 52}">{page.cell.name()}</text>
    <text x="{x}" y="{tile.bottom + 78}" text-anchor="{anchor}">{name}</text>
    </g>
    """
}

pub fn rect(box: Box) -> Html {
  "<rect x='{box.left}' y='{box.top}' width='{box.width()}' height='{box.height()}'/>"
}

fn cross(box: Box) -> Html {
  (x, y) = (box.left + box.width() / 2, box.top + box.height() / 2)
  """
    <path d="M{box.left},{y}H{box.right}M{x},{box.top}V{box.bottom}"/>
    <circle cx="{x}" cy="{y}" r="{box.width() / 4}"/>
    """
}
