// A pointer that's down. It's a tap until it strays, and then it's a drag for good. The names and
// the slider both go by this, so that no press both asks for a name and moves a strand.
pub type Press { pub readonly pointer: Int, x: F64, y: F64, pub readonly is_tap: Bool = true }

pub fn Press.new(event: PointerEvent) -> Press {
  Press { pointer: event.id, x: event.client_x, y: event.client_y }
}

pub fn Press.follow(edit self, event: PointerEvent) {
  // These are pixels. A finger or a pen wobbles more than a mouse.
  leeway = if event.touch or event.pen { 10.0 } else { 4.0 }
  strayed = max((event.client_x - @x).abs(), (event.client_y - @y).abs())
  if event.id == @pointer and strayed > leeway { @is_tap = false }
}
