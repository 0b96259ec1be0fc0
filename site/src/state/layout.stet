// What has to be measured on the page, as the browser has laid it out. It's all in pixels.
import page
import ../art/point { Point }
import ./pointers

var held_desk_height = 0.0

// If the letters got shorter while the map is pressed, a phone's page would scroll under the press.
pub live least_desk_height = if pointers.is_map_pressed { @held_desk_height } else { 0.0 }

pub fn hold_desk_height() { @held_desk_height = rect_of(".desk").height }

// It's measured from the window's corner.
pub fn map_rect() -> page.Rect { rect_of("#map") }

pub fn map_size() -> Point {
  rect = map_rect()
  Point(rect.width, rect.height)
}

fn rect_of(selector: Str) -> page.Rect { page.rect(selector) else panic("the map isn't showing") }
