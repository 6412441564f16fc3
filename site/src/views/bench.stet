// The bench on which a heart is shaped and pierced.
import ../art/picture { polygon }
import ../design/heart { Heart, bench_reach }
import ../geometry { Point }
import ../studio

// The heart, large enough to work on.
pub view Bench(children: view(), ...svg) {
  <svg id="bench" viewBox="{-bench_reach} {-bench_reach} {2 * bench_reach} {2 * bench_reach}" ...>
    <path d={heart_path(studio.heart)}/>
    children()
  </svg>
}

pub fn heart_path(heart: Heart) -> Text {
  polygon(heart.outline.points()) + heart.holes().map(hole => polygon(hole.points())).join("")
}

pub fn on_bench(event: PointerEvent) -> Point {
  (Point(event.x / event.width, event.y / event.height) * 2 - 1) * bench_reach
}
