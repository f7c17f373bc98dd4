// What a machine's chart and a job's chart share.
import ./geometry { Point }

pub view Rectangle(top_left: Point, size: Point, ...rect) {
  <rect x={top_left.x} y={top_left.y} width={size.x.round_to(2)} height={size.y.round_to(2)} .../>
}
