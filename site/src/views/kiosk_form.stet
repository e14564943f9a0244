// The fields for the screen, the shelf, the mount and the light.
import ../plan
import ../state
import ../state/saved
import ./fields { AmountField, StopsField }

pub view KioskForm() {
  <ScreenFields screen={state.plan.screen}/>
  <ShelfFields shelf={state.plan.shelf}/>
  <MountFields mount={state.plan.mount}/>
  <LightFields light={state.plan.light}/>
}

view ScreenFields(screen: plan.Screen) {
  <fieldset class="fields">
    <legend>"Screen's touch area"</legend>
    <AmountField
      label="Width"
      amount={screen.width}
      unit={state.unit}
      limits={plan.side_limits}
      on.enter={saved.change(it => it.screen.width = value)}
    />
    <AmountField
      label="Height"
      amount={screen.height}
      unit={state.unit}
      limits={plan.side_limits}
      on.enter={saved.change(it => it.screen.height = value)}
    />
    <AmountField
      label="Viewing limit"
      amount={state.plan.view_limit}
      unit={:degrees}
      limits={plan.view_limits}
      on.enter={saved.change(it => it.view_limit = value)}
    />
    <small>"The limit is how far from straight on anyone may see any part of it."</small>
  </fieldset>
}

view ShelfFields(shelf: plan.Shelf) {
  <fieldset class="fields">
    <legend>"Shelf"</legend>
    <AmountField
      label="Shelf depth"
      amount={shelf.depth}
      unit={state.unit}
      limits={plan.depth_limits}
      on.enter={saved.change(it => it.shelf.depth = value)}
    />
    <AmountField
      label="Shelf height"
      amount={shelf.height}
      unit={state.unit}
      limits={plan.shelf_limits}
      on.enter={saved.change(it => it.shelf.height = value)}
    />
    <small>"Depth is from the screen's center. Enter 0 for no shelf."</small>
  </fieldset>
}

view MountFields(mount: plan.Mount) {
  <fieldset class="fields">
    <legend>"Mount"</legend>
    <StopsField
      label="Hole heights"
      stops={mount.holes}
      chosen={state.plan.choice?.height}
      unit={state.unit}
      limits={plan.hole_limits}
      on.enter={saved.change(it => it.mount.holes = value.map(hole => plan.Height(hole)))}
    />
    <StopsField
      label="Tilt stops"
      stops={mount.stops}
      unit={:degrees}
      limits={plan.tilt_limits}
      on.enter={saved.change(it => it.mount.stops = value.map(stop => plan.Tilt(stop)))}
    />
    <small>"Give the height of the screen's center at each hole. Tilt is back from upright."</small>
  </fieldset>
}

view LightFields(light: plan.Light) {
  <fieldset class="fields">
    <legend>"Ceiling light"</legend>
    <AmountField
      label="Distance"
      amount={light.distance}
      unit={state.unit}
      limits={plan.light_distance_limits}
      on.enter={saved.change(it => it.light.distance = value)}
    />
    <AmountField
      label="Light height"
      amount={light.height}
      unit={state.unit}
      limits={plan.light_height_limits}
      on.enter={saved.change(it => it.light.height = value)}
    />
    <AmountField
      label="Light width"
      amount={light.width}
      unit={state.unit}
      limits={plan.light_width_limits}
      on.enter={saved.change(it => it.light.width = value)}
    />
    <small>
      "Distance is out to its middle, or negative behind the kiosk. Width is front to back."
    </small>
  </fieldset>
}
