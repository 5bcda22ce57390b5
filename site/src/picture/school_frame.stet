// The picture, in a frame that can be zoomed, and that follows the keyboard from room to room.
import page
import extra/zoomable { Zoom, Zoomable }
import ./school_map { SchoolMap }

pub view SchoolFrame() {
  var zoom = Zoom.new()

  // A room goes to the middle of the frame, and is zoomed out from if it wouldn't fit.
  fn pan_to_focus() {
    room = page.rect(".target:focus-visible") else return
    school = page.rect("svg:has(.target)") else return
    @zoom = Zoom.new(
      scale: min(@zoom.scale, 0.9 * min(school.width / room.width, school.height / room.height)),
      x: (room.x + room.width / 2.0 - school.x) / school.width,
      y: (room.y + room.height / 2.0 - school.y) / school.height,
    )
  }

  <Zoomable
    label="The school"
    fills={true}
    most={4.0}
    zoom={edit @zoom}
    class.magnified={@zoom.scale > 1.0}
    on.focusin={if @zoom.scale > 1.0 { pan_to_focus() }}
  >
    <SchoolMap/>
  </Zoomable>
}
