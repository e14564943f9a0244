// Where the map is in the window, and so which setting is under a pointer.
import page
import ../chart { chart_size }
import ../kiosk { Point }
import ../picking { pick_setting }
import ../plan { Mount, Setting }
import ../state
import ../survey { Bounds }

// It has the map's settings too, since an edit can redraw it to another scale.
pub type Layout { box: page.Rect, bounds: Bounds, mount: Mount }

pub fn measure_map() -> Layout {
  box = page.rect("#map") else panic("the map is always drawn")
  Layout { box, bounds: state.survey.bounds, mount: state.plan.mount }
}

pub fn Layout.setting_under(self, event: PointerEvent) -> Setting {
  point = Point {
    x: (event.client_x - @box.x) * chart_size / @box.width,
    y: (event.client_y - @box.y) * chart_size / @box.height,
  }

  pick_setting(@bounds, @mount, state.unit, point)
}
