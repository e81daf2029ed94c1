import ../rules/drawing { Kind }
import ../rules/geometry { Heading }
import ./shapes { shape }

pub view Symbol(kind: Kind, heading: Heading = :east) {
  drawn = shape(kind)

  <g
    class="symbol"
    class.shut={kind == :closed_valve}
    transform={turn(if drawn.turns { heading } else { :east })}
  >
    <path class="outline" d={drawn.outline}/>
    if not drawn.detail.is_empty() { <path d={drawn.detail}/> }
    if not drawn.letters.is_empty() { <text y="4" text-anchor="middle">{drawn.letters}</text> }
  </g>
}

// A fitting that faces west is mirrored, so that its actuator stays on top.
fn turn(heading: Heading) -> Text {
  if heading == :west { "scale(-1 1)" } else { "rotate({heading.degrees})" }
}
