// Works out how to move the drawing so that a part of it is in the frame.
import browser
import extra/zoomable/zoom { Zoom }

// In pixels. It keeps the part clear of the zoom buttons and the pipe's caption.
const margin = 48.0

// Each part is measured against the drawing, so it doesn't matter if that's still gliding. At a
// scale of 1, the drawing is the size of the frame.
pub fn showing(now: Zoom, drawing: Element, target: Element) -> Zoom {
  picture = drawing.get_bounding_client_rect()
  frame =
    (drawing.closest(".diagram") else panic("the drawing has a frame")).get_bounding_client_rect()
  var part = target.get_bounding_client_rect()

  // The middle of the box round a bent pipe may be bare paper, so its first leg stands for it.
  is_too_large = part.width > frame.width or part.height > frame.height
  if is_too_large and target.query_selector(".pipe-target > rect") is some(leg) {
    part = leg.get_bounding_client_rect()
  }

  Zoom(
    scale: now.scale,
    x: middle(
      now.x,
      now.scale,
      (part.x - picture.x) / picture.width,
      part.width / picture.width,
      frame.width,
    ),
    y: middle(
      now.y,
      now.scale,
      (part.y - picture.y) / picture.height,
      part.height / picture.height,
      frame.height,
    ),
  )
}

// The nearest middle to `now` that shows a part, in one direction. All but the frame's length are
// shares of the drawing's.
fn middle(now: F64, scale: F64, start: F64, length: F64, frame: F64) -> F64 {
  half = 0.5 / scale
  leeway = max(half - margin / (frame * scale) - length / 2.0, 0.0)
  centered = start + length / 2.0
  now.clamp(centered - leeway, centered + leeway).clamp(half, 1.0 - half)
}
