// Holds what's kept on the GPU, and draws each frame.
import browser
import graphics { Frame }
import shading { Vec2, vec2 }
import ../rules/history { History }
import ../rules/survey { Survey }
import ./fields { Fields }
import ./map
import ./relief { Relief }
import ./shorelines { Shorelines }
import ./terrain { open_sea }
import ./trail

// What one frame shows. `time` is in seconds, and only moves the waves and the like.
pub data Scene {
  survey: read Survey,
  history: read History,
  trail: List<Vec2>,
  shows_shorelines: Bool,
  time: F32,
}

pub type Painter { fields: Fields, relief: Relief, shorelines: Shorelines }

pub fn Painter.new() -> Painter {
  Painter { fields: Fields(), relief: Relief(), shorelines: Shorelines() }
}

pub fn Painter.draw(edit self, canvas: HTMLCanvasElement, scene: Scene) {
  graphics.resize_to_display(canvas)
  @fields.load(scene.survey)
  @shorelines.update(scene.history, scene.survey.year)
  frame = Frame.new(canvas)
  camera = map.camera_for(vec2(F32(frame.width), F32(frame.height)))
  frame.render_to_screen(open_sea, (edit pass) => {
    pass.camera = camera
    map.draw_ground(edit pass, @fields, @relief, scene.survey.chill, scene.time)
    if scene.shows_shorelines {
      @shorelines.draw(edit pass, @fields, @relief, scene.survey.year)
    }

    trail.draw(edit pass, scene.trail, scene.time)
  })
}
